// Fills a lot's boxes in the order that its fish arrive. Only the open box is remembered, so the
// packing list finds each fish's box by going through them again.
import ./rules { BoxGrams }
import ./units { Grams }

// `room` is what the last box can still take. It's negative if that box's one fish is too heavy.
pub type Boxing { pub readonly boxes: Int = 0, room: Int = 0 }

pub fn Boxing.new() -> Boxing { Boxing {} }

pub inline fn Boxing.add(edit self, grams: Grams, box_grams: BoxGrams) {
  is_new_box = grams > @room
  @boxes += Int(is_new_box)
  @room = (if is_new_box { Int(box_grams) } else { @room }) - grams
}
