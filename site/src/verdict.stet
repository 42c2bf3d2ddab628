// Whether a layout works on every floor, and if not, where it fails.
import ./clearance { gap_on, is_block_clear }
import ./geometry { Point }
import ./lift { Layout }
import ./strips { covers }
import ./survey { Landing, Name, Side, Span, Survey }
import ./wires { Pair, pairs }

pub data Verdict {
  too_tight: List<Name>,
  unmeasured: List<Name>,
  conflicts: List<Text>,
  has_landings: Bool,
  has_span: Bool,
}

pub fn Verdict.fits(self) -> Bool {
  @has_landings
    and @has_span
    and @too_tight.is_empty()
    and @unmeasured.is_empty()
    and @conflicts.is_empty()
}

// Whether the whole lift has the room that it needs at each wall that has been measured.
pub spec fn has_room(landing: Landing, layout: Layout, span: Span?) -> Bool {
  every side: Side {
    if landing.wall(side, span) is some(wall) {
      every block in layout.blocks() { is_block_clear(block, wall, layout.lift.room_needed(side)) }
    }
  }
}

fn is_too_tight(landing: Landing, layout: Layout, span: Span?) -> Bool {
  claim result == not has_room(landing, layout, span)

  Side.all.any(
    side => gap_on(landing, side, layout, span) is some(gap) and gap < layout.lift.room_needed(side)
  )
}

pub fn judge(survey: Survey, layout: Layout) -> Verdict {
  // The landings that are named are those that fail, and no others.
  claim result.too_tight
    == survey.landings.filter(it => not has_room(it, layout, survey.span)).map(it => it.name)
  claim result.unmeasured == survey.landings.filter(it => not it.is_measured()).map(it => it.name)
  claim every landing in survey.landings {
    landing.is_measured() or result.unmeasured.has(landing.name)
  }

  // The harm: a lift that's said to fit never runs into a wall, or past one that nobody measured.
  claim if result.fits() {
    every landing in survey.landings {
      every side: Side {
        landing.wall(side, survey.span) is some(wall)
          and every block in layout.blocks() { is_block_clear(block, wall, 0) }
      }
    }
  }

  claim result.has_span == (survey.span is not none)
  claim if survey.landings.is_empty() or survey.span is none { not result.fits() }

  // It fits whenever nothing is wrong, so a verdict can't be safe by refusing everything.
  claim result.fits()
    == (survey.span is not none
      and not survey.landings.is_empty()
      and layout.lift.conflicts().is_empty()
      and strips.conflicts(layout).is_empty()
      and every landing in survey.landings {
        landing.is_measured() and has_room(landing, layout, survey.span)
      })

  Verdict {
    too_tight: survey.landings
      .filter(it => is_too_tight(it, layout, survey.span))
      .map(it => it.name),
    unmeasured: survey.landings.filter(it => not it.is_measured()).map(it => it.name),
    conflicts: layout.lift.conflicts() + strips.conflicts(layout),
    has_landings: not survey.landings.is_empty(),
    has_span: survey.span is not none,
  }
}

// The harm: a template that fits can be put together. No two boards cross, apart from the spine,
// and the spine is in no wire's way.
pub proof fn frame_can_be_built(survey: Survey, layout: Layout, point: Point, pair: Pair) {
  require judge(survey, layout).fits()

  spec boards = strips.for_layout(layout)
  spec spine = boards.size - 1
  claim every later in 0..spine {
    every earlier in 0..later {
      not (covers(boards[earlier], point) and covers(boards[later], point))
    }
  }

  claim if pairs(layout.lift).has(pair) {
    (left, right) = pair.wires(layout)
    not covers(boards[spine], left.point) and not covers(boards[spine], right.point)
  }
}

// A sentence for each reason not to cut the template. There are none if it fits.
pub fn Verdict.warnings(self) -> List<Text> {
  claim result.is_empty() == @fits()
  claim @too_tight.is_empty() or result.has("Fails at {name_landings(@too_tight)}")
  claim @unmeasured.is_empty() or result.has("Readings missing at {name_landings(@unmeasured)}")
  claim @has_span or result.has("T1 to T2 hasn't been measured")
  claim every conflict in @conflicts { result.has(conflict) }

  // The harm: no landing that's too tight, or short of a reading, goes unnamed.
  claim every name in @too_tight {
    any warning in result { warning.contains(name) }
  }

  claim every name in @unmeasured {
    any warning in result { warning.contains(name) }
  }

  var warnings = List<Text>()
  if not @too_tight.is_empty() { warnings.push("Fails at {name_landings(@too_tight)}") }
  if not @unmeasured.is_empty() {
    warnings.push("Readings missing at {name_landings(@unmeasured)}")
  }

  if not @has_landings { warnings.push("No landing has been measured") }
  if not @has_span { warnings.push("T1 to T2 hasn't been measured") }
  warnings + @conflicts
}

// Each name in turn, with a comma between one and the next.
pub spec fn listed(names: [Name]) -> [u8] {
  last = names.last() else return []
  if names.size == 1 {
    last.bytes
  } else {
    listed(names[..names.size - 1]) + ", ".bytes + last.bytes
  }
}

pub fn name_landings(names: [Name]) -> Text {
  claim result.bytes
    == (if names.size == 1 { "landing " } else { "landings " }).bytes + listed(names)
  claim every name in names { result.contains(name) }

  "{if names.size == 1 { "landing" } else { "landings" }} {names.join(", ")}"
}
