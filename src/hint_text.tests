import ./stack { Run }

test advice {
  :reinsert(Run { low: 3, high: 4 }, 6) => "Lift this run with r, carry it up 3 and drop it."
  :reinsert(Run { low: 3, high: 4 }, 1) => "Lift this run with r, carry it down 2 and drop it."
}
