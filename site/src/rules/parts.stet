// The suppliers' catalog. It has all that a player may know about a part before testing it.
import json { Json }

pub table Slot | label: Str {
  legs         | "Legs"
  joints       | "Joints"
  seat         | "Seat"
}

// A part costs so many dollars a chair, and can be ordered from the start of the year `since`.
pub table Part | slot: Slot | label: Str | cost: Int | since: Int | pitch: Str {
  pine         | :legs      | "Pine"     | 7         | 1955       | "Cheap, cheerful, and mostly not knots."
  oak          | :legs      | "Oak"      | 17        | 1955       | "Turned by a man who has never smiled."
  steel        | :legs      | "Steel"    | 13        | 1955       | "All the warmth of a bicycle rack."
  hairpin      | :legs      | "Hairpin"  | 12        | 1957       | "Barely there. Architects weep."
  tulip        | :legs      | "Tulip"    | 21        | 1960       | "Why have four legs to worry about?"
  glue         | :joints    | "Glue"     | 3         | 1955       | "The horse would have wanted this."
  bolts        | :joints    | "Bolts"    | 7         | 1955       | "One is always left over."
  dovetail     | :joints    | "Dovetail" | 15        | 1955       | "Good enough for the pharaohs."
  brass        | :joints    | "Brass"    | 12        | 1959       | "Brackets that ask to be looked at."
  snap         | :joints    | "Snap-fit" | 4         | 1961       | "Goes together with a click. Just the one, we hope."
  plywood      | :seat      | "Plywood"  | 8         | 1955       | "Seven thin layers of optimism."
  cane         | :seat      | "Cane"     | 12        | 1955       | "Light on the legs. Leaves a pattern on the customer."
  leather      | :seat      | "Leather"  | 24        | 1955       | "Smells of money. Heavy on the legs."
  shell        | :seat      | "Shell"    | 15        | 1958       | "Fiberglass, from people who used to make boats."
  bubble       | :seat      | "Bubble"   | 9         | 1962       | "The future is inflatable, and weighs nothing."
}

pub Part is Json

pub data Design { legs: Part, joints: Part, seat: Part }
  where legs.slot == :legs and joints.slot == :joints and seat.slot == :seat

pub const first_design = Design { legs: :pine, joints: :bolts, seat: :cane }

pub fn Slot.choices(self) -> List<Part> { Part.all.filter(part => part.slot == self) }

pub fn Design.part(self, slot: Slot) -> Part {
  match slot {
    :legs => @legs
    :joints => @joints
    :seat => @seat
  }
}

pub fn Design.parts(self) -> List<Part> { [@legs, @joints, @seat] }

// Returns this design with one part swapped in.
pub fn Design.using(self, part: Part) -> Design {
  claim every slot: Slot {
    result.part(slot) == if slot == part.slot { part } else { @part(slot) }
  }

  match part.slot {
    :legs => Design { ..self, legs: part }
    :joints => Design { ..self, joints: part }
    :seat => Design { ..self, seat: part }
  }
}

pub fn Design.cost(self) -> Int { @legs.cost + @joints.cost + @seat.cost }

// A sample is built by hand, which costs ten times as much as the production line.
pub fn Design.sample_cost(self) -> Int { 10 * @cost() }

pub fn Design.label(self) -> Text { "{@legs.label} · {@joints.label} · {@seat.label}" }
