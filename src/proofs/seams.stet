// Why the runs that find_seams follows are just the seams.
part of seams

// Going back along its edges, a meeting leads to the start of a run, which then runs through it.
proof fn reached_from_start(meetings: Meetings, seams: [Seam], point: Point, lips: [Lip]) {
  require every each_point, there in meetings {
    is_accounted_for(meetings, seams, each_point, there)
  }

  require meetings.get(point) is some(there) and there == lips, lips.size > 1
  claim is_on_run(meetings, seams, point)
  decreases point.reach(lips[0].along) - Int.min_value()

  prove every before, there in meetings {
    if is_just_after(point, before, lips[0].along) and are_alike(there, lips) {
      is_on_run(meetings, seams, point)
    }
  } by {
    reached_from_start(meetings, seams, before, there)
    prove every seam in seams {
      if is_run(meetings, seam) and seam.passes(before) { seam.passes(point) }
    } by {
      prove are_alike(there, seam.lips)
      prove carries_on(meetings, point, seam.lips)
    }
  }
}

proof fn one_run_passes(meetings: Meetings, one: Seam, other: Seam, point: Point) {
  require is_run(meetings, one), is_run(meetings, other)
  claim if one.passes(point) and other.passes(point) { one.start == other.start }

  if one.passes(point) and other.passes(point) {
    // Neither starts later than the other, or its edges would have met before its start.
    starts_no_later(meetings, one, other, point)
    starts_no_later(meetings, other, one, point)
  }
}

proof fn starts_no_later(meetings: Meetings, one: Seam, other: Seam, point: Point) {
  require is_run(meetings, one), is_run(meetings, other), one.passes(point), other.passes(point)
  require are_alike(one.lips, other.lips), one.along == other.along
  claim one.start.reach(one.along) <= other.start.reach(one.along)

  if one.start.reach(one.along) > other.start.reach(one.along) {
    before = match one.along {
      :front => Point { ..one.start, y: one.start.y + 2 }
      :right => Point { ..one.start, x: one.start.x - 2 }
      :back => Point { ..one.start, y: one.start.y - 2 }
      :left => Point { ..one.start, x: one.start.x + 2 }
      :top => Point { ..one.start, z: one.start.z - 2 }
      :bottom => Point { ..one.start, z: one.start.z + 2 }
    }

    prove other.passes(before)
  }
}

proof fn run_meets(carton: Carton, shown: Map<Point, PanelId>, meetings: Meetings, seam: Seam) {
  require are_meetings(carton, shown, meetings), is_run(meetings, seam)
  claim meets_all_along(carton, shown, seam)
}

proof fn runs_have_every_meeting(
  carton: Carton,
  shown: Map<Point, PanelId>,
  meetings: Meetings,
  seams: [Seam],
) {
  require are_meetings(carton, shown, meetings)
  require every point, lips in meetings {
    if lips.size > 1 { is_on_run(meetings, seams, point) }
  }

  claim has_every_meeting(carton, shown, seams)

  prove every seam in seams {
    every one: Lip {
      if is_run(meetings, seam) and is_lip(carton, shown, one) and seam.passes(one.point) {
        any lip in seam.lips { lip.is_like(one) }
      }
    }
  }
}
