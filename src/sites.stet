// What observers know of each place apart from its notes, as the places file gives it.
import unicode
import ./arcs { Arc }

pub data Site {
  name: Text,
  high_waves: Int,         // the height, in millimeters, from which waves may flood it
  floods_at: Int? = none,  // as it was surveyed
  arc: Arc? = none,        // where waves can reach it from, if that isn't all round
}
  // Otherwise the waves from outside an arc, which count as 0 m, would be high.
  where arc is none or high_waves > 0

pub fn Site.open_all_round(self) -> Site {
  claim result.arc is none and result.high_waves == @high_waves and result.floods_at == @floods_at

  Site { ..self, arc: none }
}

// Missing waves are never high.
pub fn are_high(waves: Int?, high_waves: Int) -> Bool { waves is some(mm) and mm >= high_waves }

pub type Sites {
  pub readonly listed: Map<Text, Site>,  // by the key of the name
  pub readonly high_waves: Int,          // for a place that has no height of its own
}

pub fn Sites.new(high_waves: Int) -> Sites { Sites { listed: Map(), high_waves } }

// Returns false, and changes nothing, if that place is already listed.
pub fn Sites.add(edit self, site: Site) -> Bool {
  spec own = unicode.name_key(site.name)
  claim result == not (old @listed).has(own)
  claim @listed.get(own) == ((old @listed).get(own) else site)

  // One place's row never changes what's known of another.
  claim @high_waves == old @high_waves
  claim every other: Text {
    other == own or @listed.get(other) == (old @listed).get(other)
  }

  key = unicode.name_key(site.name)
  if @listed.has(key) { return false }

  @listed[key] = site
  true
}

pub fn Sites.names(self) -> List<Text> { @listed.map((_, site) => site.name) }

// A place that isn't listed is like one whose cells are all blank.
pub fn Sites.of(self, name: Str) -> Site {
  claim match @listed.get(unicode.name_key(name)) {
    some(row) => result == row
    none => result.high_waves == @high_waves and result.floods_at is none and result.arc is none
  }

  @listed.get(unicode.name_key(name)) else Site { name, high_waves: @high_waves }
}
