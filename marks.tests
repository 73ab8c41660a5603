fn is_middle_marked(before: u64?, middle: u64?, after: u64?) -> Bool {
  var finder = MarkFinder()
  _ = finder.push(before)
  _ = finder.push(middle)
  finder.push(after)
}

test is_middle_marked {
  1000, 923, 1000  => true
  1000, 960, 1000  => true
  1000, 961, 1000  => false
  1000, 750, 1000  => true
  1000, 749, 1000  => false
  1000, 923, 923   => false  // A load was switched on.
  923, 923, 1000   => false  // A load was switched off.
  1000, 923, 850   => false  // The voltage is sliding.
  1000, 1077, 1000 => false
  none, 923, 1000  => false
  1000, none, 1000 => false
  1000, 923, none  => false
  none, none, none => false
}
