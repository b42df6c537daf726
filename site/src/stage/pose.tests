import ../rules/helpers { seated }

test "the trombonist needs no hands for his hat, and both for his case" {
  var crowd = seated([:trombonist])
  expect holding(crowd, :trombonist, Point {}).left_hand.y > -50.0
  crowd.hand([:trombone], :trombonist, :overhead)
  pose = holding(crowd, :trombonist, Point {})
  expect pose.left_hand.y < -150.0 and pose.right_hand.y < -150.0
}
