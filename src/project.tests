import ./samples { files_of, project_of }

// What the one import in the listing loads.
fn loaded_by(listing: Str) -> List<Text> {
  project =
    project_of(listing + "\n# kit/__init__.py\n__all__ = ['png']\n# kit/png.py\n# kit/mesh/obj.py")
  project.imports[0].loads.map(id => project.modules[id].name)
}

test "an import loads the packages on the way, and a member that's a module" {
  expect loaded_by("# app.py\nimport kit.mesh.obj") == ["kit", "kit.mesh", "kit.mesh.obj"]
  expect loaded_by("# app.py\nfrom kit import png") == ["kit", "kit.png"]
  expect loaded_by("# app.py\nfrom kit import *") == ["kit", "kit.png"]
  expect loaded_by("# app.py\nfrom kit import VERSION") == ["kit"]
  expect loaded_by("# app.py\nimport os.path") == ["os", "os.path"]
}

test "a relative import starts at its package, which it doesn't load again" {
  expect loaded_by("# app.py\n# kit/mesh/fbx.py\nfrom .. import png") == ["kit.png"]
  expect loaded_by("# app.py\n# kit/mesh/__init__.py\nfrom .obj import read") == ["kit.mesh.obj"]
}

test "a library's member is a module if it was measured" {
  project = project_of("# app.py\nfrom PIL import Image", timings.parse("module,ms\nPIL.Image,2"))
  expect project.imports[0].loads.map(id => project.modules[id].micros) == [none, 2000]
}

test "the entry is a module, a file or a package" {
  files = files_of("# app.py\n# kit.py\n# kit/__init__.py\n# kit/__main__.py\nimport os")
  project = Project(files, Timings {}, each("kit", "kit.__main__", "kit/__main__.py", "./kit"))
  expect project.roots.map(id => project.modules[id].path) == ["kit/__init__.py", "kit/__main__.py"]
  expect Project(files, Timings {}, each("os", "missing", "")) fails NoEntry {}
}

test "a file that can't be used says why" {
  expect project_of("# app.py\nx = 1\nx = = 2").modules[0].problem == "app.py:2: invalid syntax"
  expect project_of("# app.py\nfrom . import a").modules[0].problem
    == "app.py:1: a relative import leads out of the source folder"
}

test "a call that imports loads whatever its name may be" {
  expect loaded_by("# app.py\nimportlib.import_module('kit.png')") == ["kit", "kit.png"]
  expect loaded_by("# app.py\n# kit/a.py\nimport_module('.png', __package__)") == ["kit.png"]
  name =
    each("f'kit.mesh.\{x}'", "'kit.mesh.' + x", "'kit.mesh.%s' % x", "'kit.mesh.\{}'.format(x)")
  expect loaded_by("# app.py\n__import__({name})") == ["kit", "kit.mesh", "kit.mesh.obj"]
  expect loaded_by("# app.py\nimport_module(x)") == ["kit", "kit.mesh", "kit.mesh.obj", "kit.png"]
}

test "a file is the entry in place of a plain folder of its name" {
  project = Project(files_of("# app.py\n# app/__main__.py"), Timings {}, each("app", "app.py"))
  expect project.roots.map(id => project.modules[id].path) == ["app.py"]
}

test "a star import may give a package a submodule's name, even if its source has an __all__" {
  kit = "# kit/fbx.py\n# kit/__init__.py\nfrom stubs import *\n# stubs.py\nfbx = None\n"
  project = project_of("# app.py\nfrom kit import fbx\n{kit}{each("", "__all__ = ['fbx']")}")
  expect project.imports.flat_map(site => site.may_skip).map(id => project.modules[id].name)
    == ["kit.fbx"]
}
