// Module 0 imports 1 and 2, which both load 3. That loads 1 again, and nothing loads 4.
fn diamond() -> Routes {
  Routes {
    roots: [0],
    links: [
      [Link { to: 1, by: 0 }, Link { to: 2, by: 1 }],
      [Link { to: 3 }],
      [Link { to: 3 }],
      [Link { to: 1 }],
      [Link { to: 0 }],
    ],
  }
}

expect diamond().loaded(Set()) == [true, true, true, true, false]
expect diamond().loaded(Set.of([0])) == [true, true, true, true, false]
expect diamond().loaded(Set.of([1])) == [true, true, false, true, false]
expect diamond().loaded(Set.of([0, 1])) == [true, false, false, false, false]
