// The rule of `--share`, at one target. The devices are put in groups that can each share a size. A
// device that plays none of those sizes keeps an unshared one, and then needless sizes are dropped.
part of ladder

// Some devices' combined demands, and the size that was chosen for them.
type Group { demands: Demands, fit: Fit }
  claim meets_limits(@fit, @demands)

// Whether the group's demands include these, so that any size chosen for it will meet them.
spec fn Group.includes(self, demands: Demands) -> Bool {
  opaque

  claim if result { meets_limits(@fit, demands) }

  every fit: Fit {
    if meets_limits(fit, @demands) { meets_limits(fit, demands) }
  }
}

// Takes the devices that have their own size in order, and puts each in the first group that still
// has a size with it, or else in a new one.
fn form_groups(request: Request, target: Target, own: [OwnSize]) -> List<Group> {
  proved require every size in own { is_playable_size(request, target, size.fit) }
  claim have_sizes_for(result, request, target)

  // Each of these devices plays its group's size, and no group is empty. `shared_sizes` can't show
  // that: if a group lost a device, it would hide the fault by keeping an unshared size for it.
  claim every size in own {
    any group in result { group.includes(size.demands) }
  }

  claim every group in result {
    any size in own { group.includes(size.demands) }
  }

  var groups = List<Group>()
  for at, size in own {
    invariant every done in own[..at] {
      any group in groups { group.includes(done.demands) }
    }

    if not join(edit groups, request, target, size.demands) {
      groups.push(Group { demands: size.demands, fit: size.fit })
    }
  }

  groups
}

spec fn have_sizes_for(groups: [Group], request: Request, target: Target) -> Bool {
  every group in groups {
    is_size_for(group.fit, request.source, target.frame, request.policy)
  }
}

// Adds the demands to the first group that still has a size with them. Returns false if none does.
fn join(edit groups: List<Group>, request: Request, target: Target, demands: Demands) -> Bool {
  claim if have_sizes_for(old groups, request, target) { have_sizes_for(groups, request, target) }
  claim if result {
    any group in groups { group.includes(demands) }
  }

  // No device loses its size when another joins it.
  claim groups.size == (old groups).size and every at, group in groups {
    every earlier: Demands {
      if (old groups)[at].includes(earlier) { group.includes(earlier) }
    }
  }

  for at, edit group in groups {
    both = group.demands.combined(demands) else continue
    fit = solver.best_fit_if_any(request.source, target.frame, both, request.policy) else continue
    group = Group { demands: both, fit }
    prove group.includes(demands)
    prove every earlier: Demands {
      if (old groups)[at].includes(earlier) { group.includes(earlier) }
    }

    return true
  }

  false
}

// A device with no size of its own is in no group, so it may play none of the groups' sizes. It
// then keeps the first unshared size that it plays.
fn shared_sizes(of_groups: [Fit], unshared: [Fit], devices: [Device]) -> List<Fit> {
  claim every fit in result { of_groups.has(fit) or unshared.has(fit) }
  claim serves_as_many(result, unshared, devices)
  claim is_in_order(result)
  claim every fit in result { is_needed(fit, result, devices) }

  left_out = devices.filter(device => not device.plays_any(of_groups))
  kept = left_out.filter_map(device => first_played(device, unshared))
  without_needless(largest_first(of_groups + kept), devices)
}

// Goes from last to first, and drops each size whose devices all play others that remain.
fn without_needless(sizes: [Fit], devices: [Device]) -> List<Fit> {
  claim every fit in result { sizes.has(fit) and is_needed(fit, result, devices) }
  claim serves_as_many(result, sizes, devices)
  claim if is_in_order(sizes) { is_in_order(result) }

  var fits = copy sizes
  for at in reverse 0..sizes.size {
    invariant every i in at..fits.size { is_needed(fits[i], fits, devices) }
    invariant serves_as_many(fits, sizes, devices)

    if not is_needed(fits[at], fits, devices) { _ = fits.remove(at) }
  }

  fits
}

fn is_needed(fit: Fit, fits: [Fit], devices: [Device]) -> Bool {
  devices.any(device => plays_only(device, fit, fits))
}

// Whether the device plays this size, and no other of the `fits`.
fn plays_only(device: Device, fit: Fit, fits: [Fit]) -> Bool {
  device.plays(fit) and fits.all(other => not device.plays(other) or other == fit)
}

fn first_played(device: Device, fits: [Fit]) -> Fit? { fits.first_where(fit => device.plays(fit)) }

// Whether each device that plays one of the `others` also plays one of the `fits`.
spec fn serves_as_many(fits: [Fit], others: [Fit], devices: [Device]) -> Bool {
  every device in devices {
    if device.plays_any(others) { device.plays_any(fits) }
  }
}
