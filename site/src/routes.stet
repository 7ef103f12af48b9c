// One good way through each kitchen, for the autopilot to fly.
import ./levels { Level }
import ./pilot { Step }

pub table route(level: Level) -> List<Step> {
  :bistro     => bistro
  :brasserie  => brasserie
  :patisserie => patisserie
  :cellar     => cellar
  :hotel      => hotel
}

const bistro: List<Step> = [
  :glare(:right), :pass(330, 190), :land(540, 70),
  :pass(450, 470), :land(150, 360),
  :cool_to(68), :pass(270, 790), :land(500, 680),
]

const brasserie: List<Step> = [
  :glare(:right), :pass(400, 220), :pass(690, 250), :land(715, 0),
  :pass(700, 270), :land(350, 0),
  :pass(400, 500), :pass(420, 880), :land(275, 780), :glare(:left), :land(140, 780),
  :pass(390, 1140), :land(670, 1040),
  :cool_to(68), :pass(530, 1450), :land(300, 1340),
]

const patisserie: List<Step> = [
  :glare(:right), :pass(250, 590), :land(90, 480), :glare(:right), :pass(250, 700),
  :pass(250, 1070), :land(90, 960), :glare(:right), :pass(220, 1310), :pass(500, 1320),
  :pass(705, 1150), :pass(705, 820), :pass(470, 660), :pass(470, 300), :land(480, 0),
  :glare(:right), :land(690, 0),
  :pass(470, 260), :pass(470, 590), :land(700, 480),
  :pass(705, 1070), :land(585, 960), :glare(:left), :land(470, 960),
  :cool_to(70), :pass(540, 1610), :land(300, 1500),
]

const cellar: List<Step> = [
  :glare(:right), :pass(140, 1070), :pass(140, 800), :pass(600, 560), :pass(660, 200),
  :land(660, 0), :glare(:left), :pass(400, 200), :pass(100, 210), :land(85, 0),
  :pass(90, 210), :pass(330, 210), :land(340, 0), :glare(:right), :land(470, 0),
  :pass(650, 170), :pass(630, 430), :pass(430, 710), :land(140, 600),
  :pass(140, 1070), :land(440, 960), :glare(:right), :land(610, 960),
  :pass(370, 1300), :pass(360, 1580), :land(520, 1480), :glare(:right), :pass(330, 1820),
  :land(85, 1720),
  :pass(130, 1840), :pass(400, 1720), :land(660, 1480),
  :cool_to(88), :pass(310, 1850), :pass(290, 2150), :land(500, 2040),
]

const hotel: List<Step> = [
  :glare(:right), :pass(340, 330), :land(350, 0),
  :pass(350, 330), :land(190, 220), :glare(:right), :pass(320, 360), :pass(320, 580),
  :land(85, 480),
  :pass(290, 580), :pass(370, 700), :pass(600, 660), :land(740, 260), :glare(:left),
  :land(600, 260),
  :pass(570, 650), :pass(430, 1000), :land(275, 900), :glare(:left), :land(140, 900),
  :pass(150, 1330), :land(480, 1220), :glare(:right), :pass(290, 1380), :pass(285, 1760),
  :land(90, 1660),
  :pass(290, 1750), :pass(290, 1390), :land(480, 1220), :glare(:right), :land(650, 1220),
  :pass(540, 1600), :pass(720, 1680), :pass(720, 1890), :land(520, 1780),
  :cool_to(85), :pass(500, 2060), :pass(290, 2170), :pass(280, 2470), :land(500, 2360),
]
