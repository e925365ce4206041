// How far the tally has got in each district.
import ./tally { Tally }

pub spec fn has_tallied_box(counted: Tally, district: Int) -> Bool {
  any box in counted.boxes { box.listed.district == district and tally.has_a_vote(box) }
}

// The ballots that nobody has seen, in the districts that have no tallied box.
pub spec fn unseen_in_unopened(counted: Tally) -> Int {
  counted.boxes.sum(box => {
    if has_tallied_box(counted, box.listed.district) { 0 } else { tally.unseen_in_box(box) }
  })
}

pub data Coverage {
  boxes: Int = 0,
  tallied_boxes: Int = 0,
  seen: Int = 0,  // ballots
  unseen: Int = 0,
}

pub fn Coverage.is_unopened(self) -> Bool { @tallied_boxes == 0 }

// Returns the coverage of each district.
pub fn coverage(counted: Tally) -> List<Coverage> {
  claim result.size == counted.districts.size
  claim every district, covered in result {
    covered.is_unopened() == not has_tallied_box(counted, district)
  }

  // A district's figures are those of its own boxes.
  claim every district, covered in result {
    covered.boxes == counted.boxes.count(box => box.listed.district == district)
      and covered.unseen == counted.boxes.sum(box => {
        if box.listed.district == district { tally.unseen_in_box(box) } else { 0 }
      })
  }

  var districts = List.filled(counted.districts.size, Coverage {})
  for at, box in counted.boxes {
    invariant every district, covered in districts {
      covered.tallied_boxes
        == counted.boxes[..at].count(each => each.listed.district == district and each.is_tallied())
    }

    edit covered = districts[box.listed.district]
    covered.boxes += 1
    covered.tallied_boxes += Int(box.is_tallied())
    covered.seen += box.seen()
    covered.unseen += box.unseen()
  }

  districts
}

// The names of the districts that have no tallied boxes, in the order that they were listed.
pub spec fn unopened_names(counted: Tally) -> [Text] {
  range_list(0, counted.districts.size)
    .filter(district => not has_tallied_box(counted, district))
    .map(district => counted.districts[district])
}

pub fn unopened(counted: Tally) -> List<Text> {
  claim result == unopened_names(counted)

  var names = List<Text>()
  for district, covered in coverage(counted) {
    if covered.is_unopened() { names.push(counted.districts[district]) }
  }

  names
}

// Returns how many of the unseen ballots are in unopened districts.
pub fn unopened_ballots(counted: Tally) -> Size {
  claim result == unseen_in_unopened(counted)

  districts = coverage(counted)
  counted.boxes.sum(box => {
    if districts[box.listed.district].is_unopened() { box.unseen() } else { 0 }
  })
}
