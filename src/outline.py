"""The Python side of outline.stet. ast says where a name is used, and symtable says whose it is."""
import ast
import re
import symtable
import warnings
from typing import NamedTuple

from stet import Base, Form, Import, Instance, InvalidSource, Outline, Position, Reference, Role, Scope, ScopeKind, SelfCall

TOP_LEVEL = 0
ANY_NAME = "*"
IMPORT_ERRORS = ("ImportError", "ModuleNotFoundError", "Exception", "BaseException")
IMPORTERS = ("import_module", "__import__")
MEMBER_LISTERS = frozenset(["getmembers", "getmembers_static", "__dict__"])
REFLECTING_BUILTINS = frozenset(["vars", "dir", "getattr"])
REGISTERS_AT_EXIT = re.compile(r"(.*\.)?atexit\.register$")
SYS_PATH = re.compile(r"(os\.)?sys\.path(\.|$)")

# Warnings about the source, such as for an invalid escape, aren't this tool's to print.
warnings.simplefilter("ignore")


def outline(source: bytes) -> Outline:
    try:
        tree = ast.parse(source)
        table = symtable.symtable(source, "<source>", "exec")
    except SyntaxError as error:
        raise InvalidSource(error.lineno if (error.lineno or 0) > 0 else None, error.msg)
    except ValueError as error:
        raise InvalidSource(None, str(error))
    except (RecursionError, MemoryError):
        raise InvalidSource(None, "it's nested too deeply for Python's parser")

    names_atexit = b"atexit" in source
    reader = read(tree, table, {}, names_atexit)
    # A function may call import_module by a name that's only imported further down.
    if renamed := reader.imports.renamed_importers():
        reader = read(tree, table, renamed, names_atexit)
    symbols = table.get_symbols()
    exit_references, exit_attributes = reader.exit_hooks.given(reader.imports)
    return Outline(
        reader.scopes,
        reader.imports.sites,
        assigned=[symbol.get_name() for symbol in symbols if symbol.is_assigned()],
        declared_global=[symbol.get_name() for symbol in symbols if symbol.is_declared_global()],
        exported=reader.exports.names,
        exports_vary=reader.exports.vary or reader.exports.are_computed,
        exports_are_computed=reader.exports.are_computed,
        path_uses=reader.path_uses.positions,
        reflects_at=min(reader.reflections.lines, default=None),
        instances=reader.instances,
        exit_references=exit_references,
        exit_attributes=exit_attributes,
    )


def read(tree, table, importers, names_atexit):
    reader = Reader(importers, names_atexit)
    reader.walk(at(Place(TOP_LEVEL, ((table, TOP_LEVEL),), nonlocal_imports(table)), tree.body))
    return reader


def nonlocal_imports(table):
    """The names that some function imports on behalf of one around it."""
    names, tables = set(), table.get_children()
    while tables:
        inner = tables.pop()
        tables += inner.get_children()
        names.update(each.get_name() for each in inner.get_symbols() if each.is_nonlocal() and each.is_imported())
    return frozenset(names)


class Place(NamedTuple):
    """Where a node is in its file."""

    scope: int
    tables: tuple  # The enclosing symbol tables, innermost first, each with its scope.
    nonlocal_imports: frozenset
    role: Role = Role.statement
    is_conditional: bool = False
    has_fallback: bool = False
    shadowed: frozenset = frozenset()  # The names that enclosing lambdas and comprehensions bind.
    is_in_lambda: bool = False
    is_type: bool = False
    class_name: str = ""
    self_name: str = "self"  # The first parameter of the method that it's in.
    definitions: dict = {}  # What the enclosing functions define, with the scope of each.

    def mangle(self, name):
        prefix = self.class_name.lstrip("_")
        is_private = prefix and name.startswith("__") and not name.endswith("__")
        return f"_{prefix}{name}" if is_private else name

    def visible_tables(self):
        """The tables that code nested here can see, which leaves out a class's own."""
        return tuple(entry for entry in self.tables if not isinstance(entry[0], symtable.Class))

    def in_definition(self, node, table, scope):
        class_name = node.name if isinstance(node, ast.ClassDef) else self.class_name
        tables = ((table, scope), *self.visible_tables())
        self_name = receiver(node) if isinstance(self.tables[0][0], symtable.Class) else self.self_name
        defined = {} if isinstance(node, ast.ClassDef) else {each.get_name(): scope for each in table.get_children()}
        return Place(
            scope,
            tables,
            self.nonlocal_imports,
            has_fallback=self.has_fallback,
            class_name=class_name,
            self_name=self_name,
            definitions=self.definitions | defined if defined else self.definitions,
        )

    def is_in_function(self):
        return self.is_in_lambda or any(isinstance(table, symtable.Function) for table, _ in self.tables)

    def is_self(self, node):
        return isinstance(node, ast.Name) and node.id in ("self", self.self_name)

    def in_expression(self, names):
        """Enters a lambda or a comprehension, whose tables can't be told apart within a line."""
        return self._replace(tables=self.visible_tables(), shadowed=self.shadowed | set(names))

    def owner(self, name):
        """The scope that binds a name, or None for a local that isn't imported."""
        if name in self.shadowed:
            return None
        for table, scope in self.tables:
            try:
                symbol = table.lookup(self.mangle(name))
            except KeyError:
                continue
            if symbol.is_declared_global():
                break
            # Ask this before is_global, which is true of every local in a function named top.
            if symbol.is_local():
                if symbol.is_imported() or symbol.get_name() in self.nonlocal_imports:
                    return scope
                # A class body reads the global until it has bound a name of its own.
                return None if isinstance(table, symtable.Function) else TOP_LEVEL
            if symbol.is_global():
                break
        return TOP_LEVEL

    def is_class_member(self, name):
        """Whether this is a class body that binds the name, as in `size = property(get_size)`."""
        table, name = self.tables[0][0], self.mangle(name)
        return isinstance(table, symtable.Class) and name in table.get_identifiers() and table.lookup(name).is_local()

    def binds_global(self, name):
        table = self.tables[-1][0]
        return name in table.get_identifiers() and (table.lookup(name).is_assigned() or table.lookup(name).is_imported())

    def reference(self, node, is_called=False):
        """The Reference for a dotted name, or None for a local or any other expression."""
        root, attributes = split_attributes(node)
        if not isinstance(root, ast.Name) or (owner := self.owner(root.id)) is None:
            return None
        is_stored = not isinstance(node.ctx, ast.Load)
        path = [self.mangle(root.id), *attributes]
        return Reference(owner, path, root.lineno, self.role, is_type=self.is_type, is_stored=is_stored, is_called=is_called)

    def local(self, node, is_called=False):
        """The same for a local, if it may be a function or a class that's defined in a function."""
        root, attributes = split_attributes(node)
        if isinstance(root, ast.Name) and root.id in self.definitions and isinstance(node.ctx, ast.Load):
            path = [root.id, *attributes]
            return Reference(self.definitions[root.id], path, root.lineno, self.role, is_type=self.is_type, is_called=is_called)


def split_attributes(node):
    """Splits x.a.b into x and ["a", "b"]."""
    attributes = []
    while isinstance(node, ast.Attribute):
        attributes.append(node.attr)
        node = node.value
    return node, attributes[::-1]


def last_name(node):
    match node:
        case ast.Name(id=name) | ast.Attribute(attr=name):
            return name


def text_of(node):
    match node:
        case ast.Constant(value=str(text)):
            return text


def sole_name(targets):
    """The variable that an assignment binds, if that's all that it does."""
    match targets:
        case [ast.Name(name)]:
            return name


def source_of(statement):
    """What a `from` import names, as it's written."""
    return "." * statement.level + (statement.module or "")


def parameters(arguments):
    named = [*arguments.posonlyargs, *arguments.args, *arguments.kwonlyargs]
    return named + [each for each in (arguments.vararg, arguments.kwarg) if each]


def receiver(member):
    """The name that a class's member has for its instance, or its class."""
    if isinstance(member, ast.ClassDef) or "staticmethod" in map(last_name, member.decorator_list):
        return "self"
    return next((each.arg for each in (*member.args.posonlyargs, *member.args.args)), "self")


def defaults(arguments):
    return [each for each in (*arguments.defaults, *arguments.kw_defaults) if each]


def is_literal(node):
    """Whether an expression only gathers values, and so can't call a function that it names."""
    match node:
        case ast.Dict(keys=keys, values=values):
            return all(map(is_literal, keys + values))
        case ast.List(elts=items) | ast.Tuple(elts=items) | ast.Set(elts=items):
            return all(map(is_literal, items))
        case ast.Lambda(args=arguments):
            return not defaults(arguments)
    return isinstance(split_attributes(node)[0], (ast.Name, ast.Constant))


def is_main_test(test):
    match test:
        case ast.Compare(ast.Name("__name__"), [ast.Eq()], [other]) | ast.Compare(other, [ast.Eq()], [ast.Name("__name__")]):
            return text_of(other) == "__main__"
    return False


def catches_import_error(types):
    if isinstance(types, ast.Tuple):
        return any(map(catches_import_error, types.elts))
    return last_name(types) in IMPORT_ERRORS


def is_fallback(handler):
    match handler.body[-1]:
        case ast.Raise() | ast.Expr(ast.Call(ast.Attribute(ast.Name("sys"), "exit"))):
            return False
    return handler.type is None or catches_import_error(handler.type)


def suppresses_import_error(node):
    return isinstance(node, ast.Call) and last_name(node.func) == "suppress" and any(map(catches_import_error, node.args))


def fixed_start(node):
    """The dotted name that a computed string is sure to begin with."""
    while True:
        match node:
            case ast.JoinedStr([first, *_]) | ast.BinOp(first) | ast.Call(ast.Attribute(first, "format")):
                node = first
            case _:
                return re.match(r"[\w.]*", text_of(node) or "").group()


def names_in(node):
    return [text for each in ast.walk(node) if (text := text_of(each)) and text.isidentifier()]


def spells_out_names(node):
    items = node.elts if isinstance(node, (ast.List, ast.Tuple)) else [node]
    return all(text_of(each) is not None for each in items)


def tracks_subclasses(node):
    has_metaclass = any(each.arg == "metaclass" and last_name(each.value) != "ABCMeta" for each in node.keywords)
    return has_metaclass or any(getattr(each, "name", None) == "__init_subclass__" for each in node.body)


def at(place, nodes):
    return ((node, place) for node in nodes if node is not None)


class Imports:
    """Gathers a file's import statements, and its calls of import_module and __import__."""

    def __init__(self, importers):
        self.sites = []
        self.importers = importers  # Which of IMPORTERS a name stands for, by owner and name.
        self.origins = {}  # The dotted names that each imported name may stand for, by owner and name.

    def add(self, place, node, level, module, form, name=None, alias=None):
        owner = place.owner(alias or name) if name else place.tables[0][1]
        where = (place.scope, owner, node.lineno, node.col_offset)
        self.sites.append(Import(*where, level, module, form, alias, place.is_conditional, place.has_fallback))

    def add_origin(self, place, name, origin):
        self.origins.setdefault((place.owner(name), name), set()).add(origin)

    def add_whole(self, alias, place):
        self.add(place, alias, 0, alias.name, Form.whole, alias.name.split(".")[0], alias.asname)
        if alias.asname:
            self.add_origin(place, alias.asname, alias.name)

    def add_member(self, statement, alias, place):
        form, name = (Form.star, None) if alias.name == "*" else (Form.member(alias.name), alias.name)
        self.add(place, alias, statement.level, statement.module or "", form, name, alias.asname)
        source = source_of(statement)
        if name:
            self.add_origin(place, alias.asname or name, f"{source}.{name}")
        elif source == "sys":
            self.add_origin(place, "path", "sys.path")
        elif source == "atexit":
            self.add_origin(place, "register", "atexit.register")

    def add_call(self, node, importer, arguments, place):
        name, *rest = arguments
        start = fixed_start(name)
        module = start.lstrip(".")
        level = len(start) - len(module)
        # __import__'s later arguments can name modules inside the first.
        is_exact = module and start == text_of(name) and not (rest and importer == "__import__")
        if level and not (rest and last_name(rest[0]) == "__package__"):
            module, level, is_exact = "", 0, False
        form = Form.called if is_exact else Form.computed
        self.add(place._replace(is_conditional=True), node, level, module, form)

    def renamed_importers(self):
        return {
            (site.owner, site.alias): name
            for site in self.sites
            for name in IMPORTERS
            if site.alias and site.form == Form.member(name)
        }

    def callee_name(self, callee, place):
        """A callee's last name, or its original one if it's an importer that was renamed."""
        if self.importers and isinstance(callee, ast.Name):
            return self.importers.get((place.owner(callee.id), callee.id), callee.id)
        return last_name(callee)

    def may_stand_for(self, pattern, reference):
        """Whether a reference may stand for a dotted name that matches, by the imports so far."""
        root, *attributes = reference.path
        roots = (root, *self.origins.get((reference.owner, root), ()))
        return any(pattern.match(".".join([each, *attributes])) for each in roots)


class Exports:
    """Works out what's in a file's __all__."""

    def __init__(self):
        self.names = []
        self.vary = False  # It may have only some of them.
        self.are_computed = False  # It may have others too.

    def add(self, node, values, place):
        """Takes in an assigned value, or a call such as __all__.extend(values)."""
        self.names += names_in(node)
        self.are_computed |= not all(map(spells_out_names, values))
        self.vary |= place.is_conditional or place.scope != TOP_LEVEL or not is_literal(node)

    def note_import(self, alias):
        self.are_computed |= (alias.asname or alias.name.split(".")[0]) == "__all__"

    def note_assignment(self, targets, value, place):
        if sole_name(targets) == "__all__":
            self.add(value, [value], place)
        elif any(last_name(each) == "__all__" for target in targets for each in ast.walk(target)):
            self.are_computed = True


class PathUses:
    """Finds the mentions of sys.path outside function bodies."""

    def __init__(self, imports):
        self.imports = imports
        self.positions = []

    def note_reference(self, reference, node, place):
        if not place.is_in_function() and self.imports.may_stand_for(SYS_PATH, reference):
            self.positions.append(Position(node.lineno, node.col_offset))


class Reflections:
    """Finds the lines that may read names that they don't spell out, as getmembers does."""

    def __init__(self):
        self.lines = []
        self.plain_getattrs = set()  # The getattr of each call that does spell its name out.

    def note_import(self, statement, alias):
        is_builtin = source_of(statement) == "builtins" and alias.name in REFLECTING_BUILTINS
        if alias.asname and (alias.name in MEMBER_LISTERS or is_builtin):
            self.lines.append(alias.lineno)

    def note_getattr(self, call):
        if len(call.args) > 1 and text_of(call.args[1]) not in (None, "__dict__"):
            self.plain_getattrs.add(call.func)

    def note_name(self, node, names, is_called, place):
        if names[-1] in REFLECTING_BUILTINS:
            reflects = self.is_builtin(node, is_called, place)
        else:
            reflects = not MEMBER_LISTERS.isdisjoint(names)
        if reflects:
            self.lines.append(node.lineno)

    def is_builtin(self, node, is_called, place):
        """Whether a name such as vars is the builtin, and is used to reflect."""
        if node in self.plain_getattrs or place.is_type or not isinstance(node.ctx, ast.Load):
            return False
        if isinstance(node, ast.Attribute):
            return last_name(node.value) == "builtins"
        # `dir` is often a variable.
        return place.owner(node.id) is not None and (is_called or not place.binds_global(node.id))


class ExitHooks:
    """Finds all that a file gives to atexit.register.

    A function may use a name that's imported or assigned further down, so it isn't known which calls
    register until the whole file is read. Until then, this keeps what each argument and value mentions.
    """

    def __init__(self, is_possible):
        self.is_possible = is_possible  # Most files never name atexit, and nothing is kept for those.
        self.calls = []  # Each callee or decorator, with what it's given and its place.
        self.values = {}  # What each variable is assigned or loops over, with its place, by scope and name.
        self.watched = set()  # The nodes of those arguments and values.
        self.mentions = {}  # The references, locals and attributes that each of them added to its scope.

    def note_call(self, callee, arguments, place):
        if self.is_possible and arguments:
            self.calls.append((callee, arguments, place))
            self.watched.update(each for each in arguments if not isinstance(each, ast.stmt))

    def note_value(self, target, value, place):
        if self.is_possible and isinstance(target, ast.Name):
            self.values.setdefault((place.tables[0][1], target.id), []).append((value, place))
            self.watched.add(value)

    def watch(self, visit, node, place, scope):
        """Visits an expression, and keeps what that adds to its scope."""
        references, local_names, attributes = len(scope.references), len(scope.locals), len(scope.attributes)
        yield from visit(node, place) or ()
        self.mentions[node] = scope.references[references:], scope.locals[local_names:], scope.attributes[attributes:]

    def given(self, imports):
        """Returns the references and the attributes in all that's registered."""
        references, local_names, attributes = [], [], []
        for callee, arguments, place in self.calls:
            if not self.may_register(callee, place, imports):
                continue
            first, *rest = arguments
            if isinstance(first, ast.stmt):  # It's a decorated definition.
                references.append(Reference(place.tables[0][1], [first.name], first.lineno, place.role))
                continue
            # A list's items aren't watched, but their mentions are among the list's.
            for node in [*self.with_values(first, place), *rest]:
                for found, more in zip((references, local_names, attributes), self.mentions.get(node, ())):
                    found += more
        return references + local_names, attributes

    def may_register(self, callee, place, imports):
        references = (where.reference(node) for node, where in self.with_values(callee, place).items())
        return any(each and imports.may_stand_for(REGISTERS_AT_EXIT, each) for each in references)

    def with_values(self, node, place):
        """An expression and all that this file's variables and lists may pass on to it, each with its place."""
        found, stack = {}, [(node, place)]
        while stack:
            node, place = stack.pop()
            if node in found:
                continue
            found[node] = place
            match node:
                case ast.Name(name):
                    stack += [each for _, scope in place.tables for each in self.values.get((scope, name), ())]
                case ast.List(items) | ast.Tuple(items):
                    stack += at(place, items)
        return found


class Reader:
    """Walks a file, notes what each scope mentions, and hands what else it meets to the classes above.

    Each visit_ method yields the nodes to visit next, so that deep source needs no recursion.
    """

    def __init__(self, importers, names_atexit):
        self.scopes, self.instances = [Scope()], []
        self.imports = Imports(importers)
        self.exports = Exports()
        self.path_uses = PathUses(self.imports)
        self.reflections = Reflections()
        self.exit_hooks = ExitHooks(names_atexit)
        self.postpones_annotations = False
        self.children = {}  # Each symbol table's own tables, by name and line.
        self.callees = set()  # The nodes that are called, outside lambdas.

    def walk(self, items):
        stack = [iter(items)]
        while stack:
            if (item := next(stack[-1], None)) is None:
                stack.pop()
                continue
            node, place = item
            visit = getattr(self, f"visit_{type(node).__name__}", self.visit_children)
            if node in self.exit_hooks.watched:
                stack.append(self.exit_hooks.watch(visit, node, place, self.scopes[place.scope]))
            else:
                stack.append(iter(visit(node, place) or ()))

    def add_scope(self, kind, name, node, place, **details):
        if outer := self.scopes[place.scope].name:
            name = f"{outer}.{name}"
        self.scopes.append(Scope(kind=kind, name=name, parent=place.scope, line=node.lineno, **details))
        return len(self.scopes) - 1

    def add_reference(self, reference, node, place):
        self.scopes[place.scope].references.append(reference)
        self.path_uses.note_reference(reference, node, place)

    def add_value(self, target, value, place):
        self.exit_hooks.note_value(target, value, place)
        if isinstance(value, ast.Call) and (name := last_name(target)):
            is_local = isinstance(target, ast.Name) and place.owner(name) is None
            if not is_local and (called := place.reference(value.func, is_called=True)):
                self.instances.append(Instance(name, called))

    def visit_children(self, node, place):
        if isinstance(node, ast.stmt) and not place.is_conditional:
            place = place._replace(is_conditional=True)
        return at(place, ast.iter_child_nodes(node))

    def visit_Constant(self, node, place):
        """These nodes are common and have no children, so it's quicker not to look for any."""

    visit_Load = visit_Store = visit_Constant

    def visit_For(self, node, place):
        self.add_value(node.target, node.iter, place)
        return self.visit_children(node, place)

    def visit_Import(self, node, place):
        for alias in node.names:
            self.imports.add_whole(alias, place)
            self.exports.note_import(alias)

    def visit_ImportFrom(self, node, place):
        if node.module == "__future__":
            self.postpones_annotations |= any(each.name == "annotations" for each in node.names)
            return
        for alias in node.names:
            self.imports.add_member(node, alias, place)
            self.exports.note_import(alias)
            self.reflections.note_import(node, alias)

    def visit_Attribute(self, node, place):
        scope = self.scopes[place.scope]
        root, attributes = split_attributes(node)
        is_called = node in self.callees
        self.reflections.note_name(node, attributes or [root.id], is_called, place)
        if not isinstance(root, ast.Name):
            scope.attributes.extend(attributes)
            yield root, place
        elif isinstance(root.ctx, ast.Load) and (reference := place.reference(node, is_called)):
            self.add_reference(reference, node, place)
            if place.is_class_member(root.id) and attributes not in (["setter"], ["deleter"]):
                scope.references.append(reference._replace(owner=place.tables[0][1], path=[root.id, *attributes]))
        else:
            scope.attributes.extend(attributes)
            if local := place.local(node, is_called):
                scope.locals.append(local)

    visit_Name = visit_Attribute

    def visit_Call(self, node, place):
        called = self.imports.callee_name(node.func, place)
        arguments = node.args + [keyword.value for keyword in node.keywords]
        self.exit_hooks.note_call(node.func, arguments, place)
        if not place.is_in_lambda:
            self.read_callee(node, place)
        if called == "getattr":
            self.reflections.note_getattr(node)

        match node.func, node.args:
            case _ if called in IMPORTERS and arguments:
                self.imports.add_call(node, called, arguments, place)
            case ast.Name("isinstance" | "issubclass"), [value, types]:
                return [(value, place), (types, place._replace(is_type=True))]
            case ast.Attribute(ast.Name("__all__")), _:
                self.exports.add(node, arguments, place)
            case _:
                self.read_lookup(node, place)
        return self.visit_children(node, place._replace(is_type=False) if place.is_type else place)

    def visit_MatchClass(self, node, place):
        self.scopes[place.scope].attributes.extend(node.kwd_attrs)
        return self.visit_children(node, place)

    def visit_Subscript(self, node, place):
        match node:
            case ast.Subscript(ast.Attribute(attr="modules"), ast.Name("__name__")):
                self.read_globals(node, place)
        return self.visit_children(node, place)

    def read_callee(self, call, place):
        scope = self.scopes[place.scope]
        if called := last_name(call.func):
            scope.called.append(called)
        # A generic class may be given its types, as in Window[int]().
        self.callees.add(call.func.value if isinstance(call.func, ast.Subscript) else call.func)
        match call.func, call.args:
            case ast.Attribute(value, name), _ if place.is_self(value):
                scope.self_calls.append(SelfCall.on_self(name))
            case ast.Attribute(ast.Call(ast.Name("super"), given), name), _:
                scope.self_calls.append(SelfCall.on_super(name, place.reference(given[0]) if given else None))
            case function, [first, *_] if place.is_self(first) and (reference := place.reference(function)):
                scope.self_calls.append(SelfCall.with_self(reference))

    def read_lookup(self, call, place):
        """Notes what a call such as getattr or globals may read, though no dotted name says so."""
        match call.func, call.args:
            case ast.Name("getattr" | "hasattr" | "setattr" | "delattr" as builtin), [value, name, *_]:
                text = text_of(name) or ""
                is_stored = builtin in ("setattr", "delattr")
                self.read_member(value, text if text.isidentifier() else ANY_NAME, place, is_stored)
                if builtin == "getattr" and not text:
                    self.read_dispatch(value, name, place, is_called=False)
            case ast.Call(ast.Name("getattr"), [value, name, *_]), _ if not text_of(name):
                self.read_dispatch(value, name, place, is_called=True)
            case (ast.Name("vars") | ast.Name("getmembers") | ast.Attribute(attr="getmembers")), [value, *_]:
                self.read_member(value, ANY_NAME, place)
            case (ast.Name("globals"), []) | (ast.Name("eval" | "exec"), [_] | [_, ast.Constant(None), *_]):
                self.read_globals(call, place)
            case ast.Name("vars" | "locals"), [] if place.tables[0][1] == TOP_LEVEL:
                self.read_globals(call, place)
            case ast.Name("vars" | "locals" | "dir"), [] if self.scopes[place.scope].kind == ScopeKind.function:
                self.scopes[place.scope] = self.scopes[place.scope]._replace(reads_locals=True)

    def read_globals(self, node, place):
        reference = Reference(TOP_LEVEL, [ANY_NAME], node.lineno, place.role)
        self.scopes[place.scope].references.append(reference)

    def read_member(self, value, name, place, is_stored=False):
        scope = self.scopes[place.scope]
        if reference := place.reference(value):
            self.add_reference(reference._replace(path=[*reference.path, name], is_stored=is_stored), value, place)
        elif name != ANY_NAME:
            scope.attributes.append(name)

    def read_dispatch(self, value, name, place, is_called):
        """Notes a getattr of a computed name if it looks like a choice of method. Most only copy data."""
        scope, start = self.scopes[place.scope], fixed_start(name)
        if not start and last_name(value) in ("self", "cls"):
            self.scopes[place.scope] = scope._replace(reflects_on_self=True)
        elif start or is_called:
            scope.attributes.append(start + ANY_NAME)

    def visit_If(self, node, place):
        place = place._replace(is_conditional=True)
        yield node.test, place
        if place.scope == TOP_LEVEL and is_main_test(node.test):
            block = self.add_scope(ScopeKind.main_block, "", node, place)
            yield from at(place._replace(scope=block), node.body)
        elif last_name(node.test) != "TYPE_CHECKING":
            yield from at(place, node.body)
        yield from at(place, node.orelse)

    def visit_Try(self, node, place):
        place = place._replace(is_conditional=True)
        yield from at(place._replace(has_fallback=True) if any(map(is_fallback, node.handlers)) else place, node.body)
        yield from at(place, node.handlers + node.orelse + node.finalbody)

    visit_TryStar = visit_Try

    def visit_With(self, node, place):
        place = place._replace(is_conditional=True)
        for item in node.items:
            yield item, place
            if suppresses_import_error(item.context_expr):
                place = place._replace(has_fallback=True)
        yield from at(place, node.body)

    def visit_Assign(self, node, place):
        targets = node.targets if isinstance(node, ast.Assign) else [node.target]
        yield from at(place, targets)
        if isinstance(node, ast.AugAssign) and isinstance(node.target, ast.Name):
            yield ast.copy_location(ast.Name(node.target.id, ast.Load()), node.target), place
        if isinstance(node, ast.AnnAssign) and self.scopes[place.scope].kind != ScopeKind.function:
            yield from self.read_annotation(node.annotation, place._replace(role=Role.annotation, is_type=True))
        if node.value is None:
            return

        for target in targets:
            self.add_value(target, node.value, place)
        self.exports.note_assignment(targets, node.value, place)
        name = sole_name(targets)
        is_member = self.scopes[place.scope].kind in (ScopeKind.module, ScopeKind.class_body)
        # `+=` changes a list that may have other names.
        if name and is_member and is_literal(node.value) and not isinstance(node, ast.AugAssign):
            literal = self.add_scope(ScopeKind.literal, name, node, place, is_conditional=place.is_conditional)
            place = place._replace(scope=literal)
        yield node.value, place

    visit_AnnAssign = visit_AugAssign = visit_Assign

    def read_annotation(self, annotation, place):
        """Visits an annotation that a library may evaluate, even if it's postponed or quoted."""
        yield annotation, place
        for node in ast.walk(annotation):
            if text := text_of(node):
                try:
                    quoted = ast.parse(text, mode="eval")
                except (SyntaxError, ValueError, RecursionError, MemoryError):
                    continue  # It's plain text, as in Literal["two words"].
                yield ast.increment_lineno(quoted, node.lineno - 1), place

    def visit_FunctionDef(self, node, place):
        yield from at(place._replace(role=Role.default_value), defaults(node.args))
        annotations = [each.annotation for each in parameters(node.args)] + [node.returns]
        for annotation, where in at(place._replace(role=Role.annotation, is_type=True), annotations):
            if node.decorator_list:
                yield from self.read_annotation(annotation, where)
            elif not self.postpones_annotations:
                yield annotation, where
        yield from self.define(ScopeKind.function, node, place)

    visit_AsyncFunctionDef = visit_FunctionDef

    def visit_ClassDef(self, node, place):
        header, bases = place._replace(role=Role.base_class), []
        for base in node.bases:
            if isinstance(base, ast.Subscript):
                yield base.slice, header
                base = base.value
            if reference := header.reference(base):
                bases.append(Base.traced(reference))
            else:
                yield base, header
                bases.append(Base.local(local) if (local := header.local(base)) else Base.unnamed)
        yield from at(header, node.keywords)
        yield from self.define(ScopeKind.class_body, node, place, bases=bases, tracks_subclasses=tracks_subclasses(node))

    def define(self, kind, node, place, **details):
        header = place._replace(role=Role.decorator)
        self.callees.update(node.decorator_list)
        for each in node.decorator_list:
            self.exit_hooks.note_call(each, [node], place)
        yield from at(header, node.decorator_list)
        called = [each.func if isinstance(each, ast.Call) else each for each in node.decorator_list]
        details.update(is_conditional=place.is_conditional, decorators=[*map(header.reference, called)])
        scope = self.add_scope(kind, node.name, node, place, **details)
        table = self.find_table(place.tables[0][0], node)
        yield from at(place.in_definition(node, table, scope), node.body)

    def find_table(self, parent, node):
        if parent not in self.children:
            self.children[parent] = {(each.get_name(), each.get_lineno()): each for each in parent.get_children()}
        table = self.children[parent][node.name, node.lineno]
        # From Python 3.12, a generic definition is inside a table for its type parameters.
        return table if table.get_type() in ("function", "class") else self.find_table(table, node)

    def visit_Lambda(self, node, place):
        yield from at(place, defaults(node.args))
        inside = place.in_expression(each.arg for each in parameters(node.args))
        yield node.body, inside._replace(is_in_lambda=True)

    def visit_ListComp(self, node, place):
        targets = [each for generator in node.generators for each in ast.walk(generator.target)]
        names = [each.id for each in targets if isinstance(each, ast.Name) and isinstance(each.ctx, ast.Store)]
        first = node.generators[0]
        self.add_value(first.target, first.iter, place)
        yield first.iter, place
        rest = [child for child in ast.iter_child_nodes(node) if child is not first]
        yield from at(place.in_expression(names), [first.target, *first.ifs, *rest])

    visit_SetComp = visit_DictComp = visit_GeneratorExp = visit_ListComp
