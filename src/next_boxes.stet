// Ranks the boxes by how much doubt a full tally of each would remove.
//
// Doubt is a variance in votes. A box's own quirks matter only for its own ballots, but its
// district's lean moves every unseen ballot there at once, and each tallied box says something
// about that lean.
import ./resample { reliability, unexplained_ballots }
import ./tally { BoxTally, Tally }

// The variance between districts, as a multiple of that between the boxes of one.
const district_variance = 4.0

// `evidence` is the number of perfectly reliable sheets that the district's sheets are worth.
data District { unexplained: F64 = 0.0, evidence: F64 = 0.0 }

fn District.doubt(self) -> F64 { @unexplained.powi(2) / (1.0 / district_variance + @evidence) }

fn District.after_tallying(self, box: BoxTally) -> District {
  District {
    unexplained: @unexplained - unexplained_ballots(box),
    evidence: @evidence
      - reliability(box.valid_votes())
      + reliability(box.valid_votes() + box.unseen()),
  }
}

fn District.doubt_removed(self, box: BoxTally) -> F64 {
  unexplained_ballots(box).powi(2) + @doubt() - @after_tallying(box).doubt()
}

spec fn are_unfinished(positions: [Size], counted: Tally) -> Bool {
  every at in positions {
    counted.boxes.get(at) is some(box) and tally.unseen_in_box(box) > 0
  }
}

// Returns the positions of up to `wanted` boxes, best first. Each pick supposes that the earlier
// ones get tallied, so that the volunteers aren't all sent to one district.
pub fn choose(counted: Tally, wanted: Size) -> List<Size> {
  // Nobody is sent to a finished box, or to the same box as someone else.
  claim are_unfinished(result, counted) and result.all_distinct(at => at)
  claim result.size == min(wanted, counted.boxes.count(box => tally.unseen_in_box(box) > 0))

  var districts = List.filled(counted.districts.size, District {}), waiting = List<Size>()
  for at, box in counted.boxes {
    invariant are_unfinished(waiting, counted) and every earlier in waiting { earlier < at }
    invariant waiting.all_distinct(each => each)
    invariant waiting.size == counted.boxes[..at].count(each => tally.unseen_in_box(each) > 0)

    districts[box.listed.district].unexplained += unexplained_ballots(box)
    districts[box.listed.district].evidence += reliability(box.valid_votes())
    if box.unseen() > 0 { waiting.push(at) }
  }

  var gains = waiting.map(at => gain(counted.boxes[at], districts)), chosen = List<Size>()
  spec unfinished = waiting.size
  while chosen.size < wanted {
    invariant are_unfinished(waiting, counted) and are_unfinished(chosen, counted)
    invariant waiting.all_distinct(at => at) and chosen.all_distinct(at => at)
    invariant every at in chosen { not waiting.has(at) }
    invariant gains.size == waiting.size == unfinished - chosen.size and chosen.size <= wanted

    best = gains.find_max_by(each => each) else break
    _ = gains.remove(best)
    box = counted.boxes[waiting[best]]
    chosen.push(waiting.remove(best))

    // A pick only changes what the other boxes of its own district are worth.
    districts[box.listed.district] = districts[box.listed.district].after_tallying(box)
    for place, at in waiting {
      other = counted.boxes[at]
      if other.listed.district == box.listed.district { gains[place] = gain(other, districts) }
    }
  }

  chosen
}

fn gain(box: BoxTally, districts: [District]) -> F64 {
  districts[box.listed.district].doubt_removed(box)
}
