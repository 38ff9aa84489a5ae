// The fingers that are on the valley.

// A touch is a pinch from when its second finger lands until its last one lifts.
pub type Touch { fingers: Set<Int> = Set(), pub readonly is_pinch: Bool = false }
  claim if @fingers.size >= 2 { @is_pinch }
  claim if @fingers.size == 0 { not @is_pinch }

pub fn Touch.new() -> Touch { Touch {} }

pub fn Touch.land(edit self, finger: Int) {
  claim every id: Int { @fingers.has(id) == (id == finger or (old @fingers).has(id)) }
  claim @is_pinch == (old @is_pinch or @fingers.size >= 2)

  @fingers.add(finger)
  if @fingers.size >= 2 { @is_pinch = true }
}

pub fn Touch.lift(edit self, finger: Int) {
  claim every id: Int { @fingers.has(id) == (id != finger and (old @fingers).has(id)) }
  claim @is_pinch == (old @is_pinch and @fingers.size > 0)

  _ = @fingers.swap_remove(finger)
  if @fingers.size == 0 { @is_pinch = false }
}
