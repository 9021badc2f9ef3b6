// Fills a lot's boxes in the order that its fish arrive. Only the open box is remembered, so the
// packing list finds each fish's box by going through them again.
import ./rules { BoxGrams }
import ./units { Grams }

// `room` is what the last box can still take. It's negative if that box's one fish is too heavy.
pub type Boxing { pub readonly boxes: Int = 0, room: Int = 0 }

pub fn Boxing.new() -> Boxing { Boxing {} }

pub inline fn Boxing.add(edit self, grams: Grams, box_grams: BoxGrams) {
  // The fish starts a box, or else joins the last one without making it overweight.
  claim (@boxes == old @boxes + 1 and @room == Int(box_grams) - grams)
    or (@boxes == old @boxes and @room == old @room - grams and @room >= 0)

  // A box is only closed when the fish doesn't fit.
  claim if grams <= old @room { @boxes == old @boxes }

  is_new_box = grams > @room
  @boxes += Int(is_new_box)
  @room = (if is_new_box { Int(box_grams) } else { @room }) - grams
}
