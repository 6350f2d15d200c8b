// A full round of each garden. It sets the par, and shows that the garden can be finished.
import ./gardens { Garden }
import ./shot { Aim, Bearing, FollowThrough, Shot, Strength }

pub fn par(garden: Garden) -> Int { gardeners_round(garden).size }

pub fn gardeners_round(garden: Garden) -> List<Shot> {
  match garden {
    :vicarage => [
      stroke(64.5, 8.0, 89.0, 70.0),
      stroke(77.0, -20.0, 46.0, 50.0),
      stroke(262.5, -20.0, 89.0, 5.0),
    ]
    :rectory => [
      stroke(61.5, 9.0, 80.0, 100.0),
      stroke(16.5, 43.0, 69.0, 45.0),
      stroke(336.5, 14.0, 72.0, 60.0),
      stroke(154.0, 35.0, 95.0, 0.0),
      stroke(261.0, 19.0, 95.0, 95.0),
    ]
    :yew_walk => [
      stroke(25.0, -11.0, 99.0, 90.0),
      stroke(212.5, -43.0, 96.0, 90.0),
      stroke(348.5, 24.0, 90.0, 100.0),
    ]
    :six_hoops => [
      stroke(6.0, 43.0, 99.0, 95.0),
      stroke(44.0, 28.0, 83.0, 60.0),
      stroke(271.0, 6.0, 99.0, 45.0),
      stroke(214.5, 37.0, 52.0, 65.0),
      stroke(118.0, -13.0, 60.0, 90.0),
      stroke(133.5, -40.0, 84.0, 80.0),
    ]
    :rose_garden => [
      stroke(344.0, -17.0, 94.0, 75.0),
      stroke(100.0, -42.0, 69.0, 65.0),
      stroke(93.0, -9.0, 99.0, 85.0),
      stroke(191.5, -16.0, 99.0, 85.0),
      stroke(195.0, 30.0, 43.0, 100.0),
    ]
    :fountain => [
      stroke(41.0, -37.0, 43.0, 10.0),
      stroke(225.0, -41.0, 80.0, 20.0),
      stroke(226.0, -43.0, 71.0, 75.0),
      stroke(322.5, -25.0, 79.0, 90.0),
      stroke(143.5, -43.0, 100.0, 95.0),
    ]
    :maze => [
      stroke(70.5, 7.0, 100.0, 80.0),
      stroke(2.0, 11.0, 98.0, 90.0),
      stroke(247.5, 17.0, 93.0, 100.0),
      stroke(269.5, 7.0, 91.0, 95.0),
      stroke(149.0, 17.0, 95.0, 85.0),
      stroke(328.5, 26.0, 85.0, 5.0),
    ]
  }
}

fn stroke(line: Bearing, aim: Aim, strength: Strength, follow_through: FollowThrough) -> Shot {
  Shot { line, aim, strength, follow_through }
}
