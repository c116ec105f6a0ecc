// Why a coat only has to stamp the bands and patches that its dabs cross.

part of coat

import ../patch { is_passed_by, starts_right }

// How many of each the largest canvas has, down and across.
const band_count = max_distance / band_height
const patch_count = max_distance / side

spec fn band_holds(band: Band, history: History, number: Int) -> Bool {
  band.end() <= patch_count and every k in 0..patch_count {
    band.item(k, unreached).holds(history, k * side, number * band_height)
  }
}

spec fn bands_hold(bands: Sparse<Band>, history: History) -> Bool {
  bands.end() <= band_count
    and every k in 0..band_count { band_holds(bands.item(k, no_band), history, k) }
}

proof fn bands_start_right(history: History) {
  require history.dabs.is_empty()

  claim bands_hold(Sparse {}, history)

  prove every j in 0..band_count {
    every k in 0..patch_count { unreached.holds(history, k * side, j * band_height) }
  } by {
    starts_right(history, k * side, j * band_height)
  }
}

proof fn band_is_passed_by(band: Band, history: History, dabs: [Dab], top: Extent) {
  require top % band_height == 0, band_holds(band, history, top / band_height)
  require every dab in dabs { dab.area.is_empty() or not crosses(dab.area, top) }

  claim band_holds(band, history.plus(dabs), top / band_height)

  prove every k in 0..patch_count {
    band.item(k, unreached).holds(history.plus(dabs), k * side, top)
  } by {
    is_passed_by(band.item(k, unreached), history, dabs, k * side, top)
  }
}

// The patches first..end have been stamped, and the dabs reach no others.
proof fn other_patches_hold(
  before: Band,
  now: Band,
  history: History,
  dabs: [Dab],
  top: Extent,
  first: Int,
  end: Int,
) {
  require top % band_height == 0,
    band_holds(before, history, top / band_height),
    now.end() == before.end()
  require every dab in dabs {
    if crosses(dab.area, top) {
      first * side <= dab.area.left and dab.area.right <= end * side
    }
  }

  require every k in 0..patch_count {
    if first <= k < end {
      now.item(k, unreached).holds(history.plus(dabs), k * side, top)
    } else {
      identical(now.item(k, unreached), before.item(k, unreached))
    }
  }

  claim band_holds(now, history.plus(dabs), top / band_height)

  prove every k in 0..patch_count {
    now.item(k, unreached).holds(history.plus(dabs), k * side, top)
  } by {
    if not (first <= k < end) {
      is_passed_by(before.item(k, unreached), history, dabs, k * side, top)
    }
  }
}

// The same for bands.
proof fn other_bands_hold(
  before: Sparse<Band>,
  now: Sparse<Band>,
  history: History,
  dabs: [Dab],
  area: Rect,
  first: Int,
  end: Int,
) {
  require bands_hold(before, history), now.end() == before.end()
  require every dab in dabs { dab.area.is_inside(area) }
  require area.is_empty() or first * band_height <= area.top and area.bottom <= end * band_height
  require every k in 0..band_count {
    if first <= k < end {
      band_holds(now.item(k, no_band), history.plus(dabs), k)
    } else {
      identical(now.item(k, no_band), before.item(k, no_band))
    }
  }

  claim bands_hold(now, history.plus(dabs))

  prove every k in 0..band_count { band_holds(now.item(k, no_band), history.plus(dabs), k) } by {
    if not (first <= k < end) {
      band_is_passed_by(before.item(k, no_band), history, dabs, k * band_height)
    }
  }
}
