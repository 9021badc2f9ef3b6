// Fills a lot's boxes in the order that its fish arrive. Only the open box is remembered, so the
// packing list finds each fish's box by going through them again.
import ./rules { BoxGrams }
import ./units { Grams }

// `room` is what the last box can still take. It's negative if that box's one fish is too heavy.
pub type Boxing { pub readonly boxes: Int = 0, room: Int = 0 }

pub fn Boxing.new() -> Boxing { Boxing {} }

pub inline fn Boxing.add(edit self, grams: Grams, box_grams: BoxGrams) {
  claim @stand() == (old self).stand().after(grams, box_grams)

  // The fish starts a box, or else joins the last one without making it overweight.
  claim (@boxes == old @boxes + 1 and @room == Int(box_grams) - grams)
    or (@boxes == old @boxes and @room == old @room - grams and @room >= 0)

  // A box is only closed when the fish doesn't fit.
  claim if grams <= old @room { @boxes == old @boxes }

  is_new_box = grams > @room
  @boxes += Int(is_new_box)
  @room = (if is_new_box { Int(box_grams) } else { @room }) - grams
}

// The rest of this file is for claims. It says how a list of fish is boxed, and proves the rules
// about boxes of that.

pub spec data Weighed { line: Int, grams: Int }

pub spec fn Weighed.moved(self, lines: Int) -> Weighed {
  Weighed { line: @line + lines, grams: @grams }
}

// How a lot's boxes stand.
pub spec data Stand { boxes: Int, room: Int }

pub spec fn Boxing.stand(self) -> Stand { Stand { boxes: @boxes, room: @room } }
pub spec fn no_boxes() -> Stand { Stand { boxes: 0, room: 0 } }

pub spec fn Stand.after(self, grams: Int, limit: Int) -> Stand {
  if grams <= @room { return Stand { boxes: @boxes, room: @room - grams } }
  Stand { boxes: @boxes + 1, room: limit - grams }
}

pub spec fn Stand.after_all(self, fish: [Weighed], limit: Int) -> Stand {
  last = fish.last() else return self
  @after_all(fish[..fish.size - 1], limit).after(last.grams, limit)
}

// A fish and the number of its box.
pub spec data Boxed { box: Int, fish: Weighed }

pub spec fn Stand.boxed(self, fish: [Weighed], limit: Int) -> [Boxed] {
  claim result.map(row => row.fish) == fish

  last = fish.last() else return []
  @boxed(fish[..fish.size - 1], limit) + [Boxed { box: @after_all(fish, limit).boxes, fish: last }]
}

// Boxing can stop anywhere, and carry on from how the boxes stood.
pub proof fn boxing_carries_on(start: Stand, first: [Weighed], rest: [Weighed], limit: Int) {
  claim start.after_all(first + rest, limit) == start.after_all(first, limit).after_all(rest, limit)
  claim start.boxed(first + rest, limit)
    == start.boxed(first, limit) + start.after_all(first, limit).boxed(rest, limit)

  if rest.size > 0 {
    boxing_carries_on(start, first, rest[..rest.size - 1], limit)
  }
}

spec fn fish_in(rows: [Boxed], box: Int) -> Int { rows.count(row => row.box == box) }

spec fn grams_in(rows: [Boxed], box: Int) -> Int {
  rows.sum(row => if row.box == box { row.fish.grams } else { 0 })
}

// The rules about boxes, for a lot whose rows in the packing list are `rows`, and of which the
// catalog says that it has this many boxes and grams.
pub spec fn keeps_box_rules(rows: [Boxed], boxes: Int, grams: Int, limit: Int) -> Bool {
  (every row in rows { 1 <= row.box <= boxes })
    and range_list(1, boxes + 1).sum(box => grams_in(rows, box)) == grams
    and every box in 1..boxes + 1 {
      fish_in(rows, box) >= 1 and (grams_in(rows, box) <= limit or fish_in(rows, box) == 1)
    }
}

pub proof fn boxes_keep_the_rules(fish: [Weighed], limit: Int) {
  require every one in fish { one.grams > 0 }

  spec end = no_boxes().after_all(fish, limit)
  spec rows = no_boxes().boxed(fish, limit)

  // A lot weighs what its boxes do. No box is empty, and only one with a single fish is overweight.
  claim keeps_box_rules(rows, end.boxes, fish.sum(one => one.grams), limit)

  // The room is what the last box can still take.
  claim end == no_boxes() or (end.boxes > 0 and end.room == limit - grams_in(rows, end.boxes))

  if fish.last() is some(last) {
    earlier = fish[..fish.size - 1]
    boxes_keep_the_rules(earlier, limit)
    before = no_boxes().boxed(earlier, limit)
    prove rows == before + [Boxed { box: end.boxes, fish: last }]
    prove every box in 1..end.boxes + 1 {
      fish_in(rows, box) == fish_in(before, box) + Int(box == end.boxes)
        and grams_in(rows, box)
          == grams_in(before, box) + if box == end.boxes { last.grams } else { 0 }
    }

    sum_differs_at(
      range_list(1, end.boxes + 1),
      end.boxes - 1,
      box => grams_in(rows, box),
      box => grams_in(before, box),
    )
  }
}
