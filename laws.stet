// Rules about several calls of a Router, whatever state it starts in. Nothing has to call these.

part of uplink

// Traffic leaves a silent line within five polls that are at least an interval apart.
internal fn leaves_a_silent_line(edit router: Router, polls: [Moment; 5]) -> Bool {
  spec is_spaced = every at in 1..5 { polls[at] - polls[at - 1] >= old router.heartbeat_interval }

  claim if is_spaced { result }

  var frame = List<u8>()
  for at in 0..5 {
    invariant if is_spaced and at >= 1 {
      router.pulse.last_at is some(last) and last <= polls[at - 1]
    }

    invariant if is_spaced and at >= 2 {
      router.pulse.awaited is not none and router.damper.health.chances() <= 5 - at
    }

    _ = router.poll(polls[at], edit frame)
  }

  router.active_link() == :cellular
}

// After three sales and no answer, two polls that are 2 minutes apart leave cellular sick, however
// far the clock was set back before them. Sales then stop pouring into the link.
internal fn stops_feeding_a_dead_link(
  edit router: Router,
  sales: [Moment; 3],
  polls: [Moment; 2],
  retries: [Moment; 2],
  payload: [u8],
  reply_room: Size,
) -> Bool {
  claim if succeeds
      and reply_room > 0
      and polls[1] - polls[0] >= 2m
      and 0s <= retries[1] - retries[0] < 30s {
    result
  }

  var frame = List<u8>()
  for at in 0..3 {
    invariant if reply_room > 0 { router.cellular.unanswered_sales() >= at }

    route = router.send(sales[at], :sales, payload, reply_room, edit frame)
    if route != :transmit(:cellular) { return true }
  }

  // A poll that writes a heartbeat for broadband doesn't look at cellular.
  if router.poll(polls[0], edit frame) == some(:broadband) and not is_try(frame) { return true }
  if router.poll(polls[1], edit frame) == some(:broadband) and not is_try(frame) { return true }

  first = router.send(retries[0], :sales, payload, reply_room, edit frame)
  second = router.send(retries[1], :sales, payload, reply_room, edit frame)
  not router.is_healthy(:cellular)
    and (first != :transmit(:cellular) or second != :transmit(:cellular))
}
