// The gardens that can be played, from the easiest to the hardest.
import ./ball { Ball }
import ./lawn { Hoop, Lawn, Obstacle, Placed }
import ./vector { Vector }

pub table Garden | title: Str    | hint: Str {
  vicarage       | "Vicarage"    | "Leave a partner in front of each hoop as you pass the one before."
  rectory        | "Rectory"     | "The hoops double back, so you'll want Yellow as well as Red."
  yew_walk       | "Yew Walk"    | "The hedges deaden a ball. Get a partner round each one early."
  six_hoops      | "Six Hoops"   | "The classic court. Keep a ball waiting at the hoop after next."
  rose_garden    | "Rose Garden" | "Nothing rolls through the roses, so pass your partners round."
  fountain       | "Fountain"    | "The way to each hoop lies across the water, and the rim is lively."
  maze           | "Maze"        | "A partner has to be waiting round every corner, all the way in."
}

pub table Garden.lawn(self) -> Lawn {
  :vicarage    => vicarage
  :rectory     => rectory
  :yew_walk    => yew_walk
  :six_hoops   => six_hoops
  :rose_garden => rose_garden
  :fountain    => fountain
  :maze        => maze
}

pub fn Garden.next(self) -> Garden? { Garden.all.get(Int(self) + 1) }

const north = 0.0
const east = 90.0
const south = 180.0
const west = 270.0

const vicarage = Lawn {
  hoops: [hoop(220, 390, east), hoop(400, 200, 30.0), hoop(570, 330, south)],
  obstacles: [bed(105, 105, 58), bed(215, 70, 30)],
  partners: [ball(:red, 130, 385), ball(:yellow, 540, 190)],
}

const rectory = Lawn {
  hoops: [hoop(250, 440, east), hoop(560, 230, north), hoop(300, 120, west), hoop(430, 300, west)],
  obstacles: [bed(85, 270, 48), hedge(580, 520, 660, 440)],
  partners: [ball(:red, 140, 450), ball(:yellow, 420, 360)],
}

const yew_walk = Lawn {
  hoops: [hoop(115, 300, north), hoop(350, 280, south), hoop(585, 290, north)],
  obstacles: [hedge(235, 250, 235, 547), hedge(465, 13, 465, 310)],
  partners: [ball(:red, 125, 420), ball(:yellow, 220, 130), ball(:blue, 450, 440)],
}

const six_hoops = Lawn {
  hoops: [
    hoop(160, 420, east), hoop(540, 420, east), hoop(540, 140, west), hoop(160, 140, west),
    hoop(230, 280, east), hoop(470, 280, east),
  ],
  obstacles: [bed(350, 280, 26)],
  partners: [ball(:red, 70, 430), ball(:yellow, 330, 370), ball(:blue, 620, 250)],
}

const rose_garden = Lawn {
  hoops: [hoop(130, 280, north), hoop(350, 90, east), hoop(570, 280, south), hoop(350, 470, west)],
  obstacles: [bed(350, 280, 105)],
  partners: [ball(:red, 250, 490), ball(:yellow, 110, 400), ball(:blue, 590, 90)],
}

const fountain = Lawn {
  hoops: [
    hoop(160, 150, 300.0), hoop(540, 410, 120.0), hoop(160, 410, 240.0), hoop(540, 150, 60.0),
  ],
  obstacles: [:fountain(at(350, 280), 70.0)],
  partners: [ball(:red, 235, 200), ball(:yellow, 380, 110), ball(:blue, 350, 470)],
}

const maze = Lawn {
  hoops: [
    hoop(330, 470, east),
    hoop(605, 280, north),
    hoop(350, 80, west),
    hoop(95, 220, south),
    hoop(370, 275, east),
  ],
  obstacles: [hedge(13, 380, 500, 380), hedge(500, 380, 500, 170), hedge(500, 170, 210, 170)],
  partners: [ball(:red, 230, 465), ball(:yellow, 590, 440), ball(:blue, 170, 90)],
}

fn at(x: Int, y: Int) -> Vector { Vector { x: F64(x), y: F64(y) } }
fn hoop(x: Int, y: Int, bearing: F64) -> Hoop { Hoop { place: at(x, y), bearing } }
fn ball(color: Ball, x: Int, y: Int) -> Placed { Placed { ball: color, place: at(x, y) } }
fn bed(x: Int, y: Int, radius: Int) -> Obstacle { :bed(at(x, y), F64(radius)) }
fn hedge(x: Int, y: Int, to_x: Int, to_y: Int) -> Obstacle { :hedge(at(x, y), at(to_x, to_y)) }
