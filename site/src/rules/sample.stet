// The unit that a first visit shows: a decorator's stock, starred for two jobs.
import ./boxes { Box, Kind, Thing }
import ./jobs { Job, Jobs, first_job }
import ./plans { Plan }
import ./stacks { Stack }
import ./units { Row, Unit, has_unique_ids }

const barn_dance = 2

pub fn plan() -> Plan {
  listed = [
    Job { id: first_job, name: "Garden wedding" },
    Job { id: barn_dance, name: "Barn dance" },
  ]
  Plan(unit(), jobs: Jobs.from_list(listed) else panic("the sample repeats a job's id"))
}

pub fn unit() -> Unit {
  claim has_unique_ids(result)

  stock = Unit { rows: [left_wall(), middle(), right_wall()] }
  if stock.repeats_an_id() { panic("the sample repeats an id") }
  stock
}

pub fn empty_unit() -> Unit {
  claim has_unique_ids(result)

  Unit { rows: [Row { id: 0, name: "Row 1" }] }
}

fn left_wall() -> Row {
  front = stack([
    box(1, "Chair sashes", :fabric, ["Blush organza", "Sage velvet"]),
    box(2, "Paper lanterns", :party, ["White globes", "Honeycomb bells"]),
    heavy(box(3, "Tablecloths", :fabric, ["Ivory rounds", "Banquet cloths"])),
  ])
  second = stack([
    fragile(box(4, "Bud vases", :glass, ["Amber bottles", "Milk glass"])),
    box(5, "Silk flowers", :flowers, ["Peonies", "Wisteria", "Garden roses"]),
    heavy(box(6, "Pillar candles", :candles, ["Ivory pillars", "Tea lights"])),
  ])
  back = stack([
    box(7, "+Brass lanterns", :candles, ["Tall lanterns", "Shepherd's hooks"]),
    box(8, "String lights", :lights, ["*Fairy lights", "+Festoon bulbs", "*Extension cords"]),
    heavy(box(9, "Arch bases", :hardware, ["Steel plates", "Wing nuts"])),
  ])
  Row { id: 0, name: "Left wall", stacks: [front, second, back] }
}

fn middle() -> Row {
  front = stack([
    box(10, "Send-off kit", :party, ["Confetti cones", "Bubble wands"]),
    box(11, "Table signs", :signs, ["*Table numbers", "Place card holders"]),
    box(12, "Easels", :signs, ["Gold easel", "+Chalkboard"]),
  ])
  second = stack([
    fragile(box(13, "Cake table", :tableware, ["*Glass cake stand", "Cake knife"])),
    box(14, "Napkins", :fabric, ["Dusty blue linen", "Napkin rings"]),
    heavy(box(15, "Gold chargers", :tableware, ["Beaded plates", "Gold cutlery"])),
  ])
  back = stack([
    box(16, "Winter wreaths", :greenery, ["Fir garlands", "Pine cones"]),
    heavy(box(17, "Sandbags", :hardware, ["Tent weights"])),
  ])
  Row { id: 1, name: "Middle", stacks: [front, second, back] }
}

fn right_wall() -> Row {
  front = stack([
    fragile(box(18, "Coupes", :glass, ["Champagne tower", "Drip tray"])),
    box(19, "Aisle runners", :fabric, ["Jute runner", "Vintage rugs"]),
    heavy(box(20, "Tool chest", :hardware, ["Staple gun", "Zip ties", "Floral wire"])),
  ])
  second = stack([
    fragile(box(21, "Neon sign", :lights, ["Better Together", "Dimmer"])),
    box(22, "Garlands", :greenery, ["*Eucalyptus", "Olive branches", "Ivy"]),
    box(23, "Drapes", :fabric, ["White chiffon", "Tiebacks"]),
  ])
  back = stack([
    fragile(box(24, "Disco balls", :party, ["+Mirror balls", "Motor"])),
    heavy(fragile(box(25, "Gilt mirror", :signs, ["Seating chart mirror", "Paint pens"]))),
  ])
  Row { id: 2, name: "Right wall", stacks: [front, second, back] }
}

// A name that begins with * is starred for the wedding, and one with + for the dance.
fn box(id: Int, name: Str, kind: Kind, contents: [Str]) -> Box {
  things = contents.map(it => Thing { name: unmarked(it), stars: stars(it) })
  Box { id, name: unmarked(name), kind, stars: stars(name), things }
}

fn unmarked(name: Str) -> Text { name.replace("*", "").replace("+", "") }

fn stars(name: Str) -> List<Int> {
  if name.has('*') { [first_job] } else if name.has('+') { [barn_dance] } else { [] }
}

fn heavy(take plain: Box) -> Box { Box { ..plain, is_heavy: true } }

fn fragile(take plain: Box) -> Box { Box { ..plain, is_fragile: true } }

fn stack(take boxes: List<Box>) -> Stack {
  Stack(boxes) catch _ { panic("the sample has a heavy box above a fragile one") }
}
