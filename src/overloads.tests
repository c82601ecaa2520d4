expect find_overloads([2, 1, 2, 3, 3, 0, 4], 1) == [
  Overload { from: 0, to: 1, worst: 0, load: 2 },
  Overload { from: 2, to: 5, worst: 3, load: 3 },
  Overload { from: 6, to: 7, worst: 6, load: 4 },
]
