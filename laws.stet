// Rules about several calls of a Router, whatever state it starts in. Nothing has to call these.

part of uplink

// Traffic leaves a silent line within five polls that are at least an interval apart.
internal fn leaves_a_silent_line(edit router: Router, polls: [Moment; 5]) -> Bool {
  spec is_spaced = every at in 1..5 { polls[at] - polls[at - 1] >= old router.heartbeat_interval }

  claim if is_spaced { result }

  var frame = List<u8>()
  for at in 0..5 {
    invariant if is_spaced and at >= 1 {
      router.pulse.last_at is some(last) and last <= polls[at - 1]
    }

    invariant if is_spaced and at >= 2 {
      router.pulse.awaited is not none and router.damper.health.chances() <= 5 - at
    }

    _ = router.poll(polls[at], edit frame)
  }

  router.active_link() == :cellular
}
