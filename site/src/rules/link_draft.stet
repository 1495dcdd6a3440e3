// What's in the fields for a link, which may be half filled.
import ./edits { merged }
import ./network { Link, Network, Pair, Quality, has_place, pair_of }
import ./sensor { Id }

// `opened` is the link as it was when the fields were filled in.
pub data LinkDraft { opened: Link?, quality: Quality?, is_working: Bool }

pub fn LinkDraft.new(opened: Link?) -> LinkDraft {
  claim result.opened == opened and (opened is none or result.is_untouched())

  LinkDraft { opened, quality: opened?.quality, is_working: opened?.is_working else true }
}

pub fn LinkDraft.is_untouched(self) -> Bool {
  @opened is some(it) and it.quality == @quality and it.is_working == @is_working
}

// Returns false if the quality is blank, or the ends aren't two different places.
pub fn LinkDraft.save(self, edit network: Network, one: Id, other: Id) -> Bool {
  claim if @quality is not none
      and one != other
      and has_place(network.sensors, one)
      and has_place(network.sensors, other) {
    result
  }

  claim if result {
    @is_saved_as((old network).link(one, other), network.link(one, other))
  }

  claim network.id == (old network).id
  claim network.sensors == (old network).sensors and network.date == (old network).date
  claim network.radio == (old network).radio and network.routine == (old network).routine
  claim identical(network.trips, (old network).trips)
  claim every ends: Pair {
    ends == pair_of(one, other) or network.links.get(ends) == (old network).links.get(ends)
  }

  if @is_untouched() { return true }
  var link = Link { quality: @quality else return false, is_working: @is_working }
  if @opened is some(opened) and network.link(one, other) is some(current) {
    link.quality = merged(opened.quality, link.quality, current.quality)
    link.is_working = merged(opened.is_working, link.is_working, current.is_working)
  }

  network.set_link(one, other, link)
}

// A link's switch and its quality each stay as they were, unless she changed that one. If the link
// is new to her or to the garden, it's just as she entered it.
pub spec fn LinkDraft.is_saved_as(self, before: Link?, after: Link?) -> Bool {
  if @is_untouched() { return after == before }
  link = after else return false
  (some(opened), some(was)) =
    (@opened, before) else return link.quality == @quality and link.is_working == @is_working

  (if opened.quality == @quality { link.quality == was.quality } else { link.quality == @quality })
    and link.is_working
      == if opened.is_working == @is_working { was.is_working } else { @is_working }
}
