import ./amounts { Share }

fn layer(retention: Money, limit: Money, share: Share) -> Offer {
  Offer { name: "{retention}", contract: Contract { premium: 10, retention, limit, share } }
}

// Returns none if one of the offers has no room beside those before it.
fn combined(offers: [Offer]) -> Cover? {
  var cover = Cover(offers[0])
  for offer in offers[1..] {
    if not cover.has_room_for(offer.contract) { return none }
    cover = cover.plus(offer)
  }

  cover
}

test "a cover joins its offers' names and adds their premiums" {
  cover = combined([layer(300, 100, 1), layer(0, 50, 1), layer(100, 50, 1)])
  expect cover?.name == "300.00 + 0.00 + 100.00" and cover?.premium == 30
}

test "layers may touch or leave a gap, but not overlap by a cent" {
  (limit, fits): (Money, Bool) = each((50, true), (100, true), (100.01, false), (500, false))
  offers = [layer(100, limit, 1), layer(200, 100, 1)]
  expect (combined(each(offers, offers.reversed())) is not none) == fits
}

test "shares of one layer may add to 1, and no more" {
  expect combined([layer(5, 90, 0.4), layer(5, 90, 0.6)]) is not none
  expect combined([layer(5, 90, 0.4), layer(5, 90, 0.600000001)]) is none
  expect combined([layer(5, 90, 0.4), layer(5, 90, 0.4), layer(5, 90, 0.4)]) is none
}

test "a share may span two layers that don't overlap each other" {
  expect combined([layer(0, 50, 0.5), layer(50, 50, 0.5), layer(0, 100, 0.5)]) is not none
}

test "a layer with a limit of 0 overlaps nothing" {
  offers = [layer(0, 100, 1), layer(each(0, 50), 0, 1)]
  expect combined(each(offers, offers.reversed())) is not none
}

test "each reinsurer pays from the whole cost, and is rounded down by itself" {
  expect combined([layer(100, 100, 1), layer(200, 100, 1)])?.split(350)
    == Split { retained: 150, reinsured: 200 }
  expect combined([layer(0, 100, 0.5), layer(0, 100, 0.5)])?.split(0.03)
    == Split { retained: 0.01, reinsured: 0.02 }
}

test "with a deductible inside a stack's layers, each reinsurer pays only for the part above it" {
  expect combined([layer(100, 100, 1), layer(200, 100, 1)])?.split(350, 220)
    == Split { deducted: 220, retained: 50, reinsured: 80 }
  expect combined([layer(0, 100, 0.5), layer(0, 100, 0.5)])?.split(0.04, 0.01)
    == Split { deducted: 0.01, retained: 0.01, reinsured: 0.02 }
}

test "the largest amounts don't overflow" {
  most = Money.units(Int.max_value())
  expect combined([layer(1, most, 1), layer(most - 0.01, most, 1)]) is none
  expect combined([layer(0, 1, 1), layer(1, most, 1)])?.split(most)
    == Split { retained: 0, reinsured: most }
}

// Layers in cents, with shares in fifths. So few values often touch, and often fill a layer.
type Few = Int where 0 <= it <= 5
type Layers = List<(Few, Few, Few)> where 1 <= it.size <= 5

test "offers combine just when no cent is promised twice, and then split any cost" (
  layers: Layers,
) {
  cover = combined(layers.map(((retention, limit, fifths)) => {
    layer(Money.units(retention), Money.units(limit), Share.units(fifths * 200_000_000))
  }))

  var fifths_of_cent = List.filled(10, 0)
  for (retention, limit, fifths) in layers {
    for cent in retention..retention + limit { fifths_of_cent[cent] += fifths }
  }

  expect (cover is not none) == fifths_of_cent.all(fifths => fifths <= 5)
  if cover is some(whole) {
    cost = each(0..12)
    paid =
      layers.sum(((retention, limit, fifths)) => (cost - retention).clamp(0, limit) * fifths / 5)
    expect whole.split(Money.units(cost))
      == Split { retained: Money.units(cost - paid), reinsured: Money.units(paid) }
  }
}

test "no cent is paid both by the members and by a reinsurer" (layers: Layers) {
  cover = combined(layers.map(((retention, limit, fifths)) => {
    layer(Money.units(retention), Money.units(limit), Share.units(fifths * 200_000_000))
  })) else return

  for cost in 0..12 {
    for deductible in 0..13 {
      left = List.filled_by(cost, cent => cent).filter(cent => cent >= deductible)
      paid = layers.sum(((retention, limit, fifths)) => {
        left.count(cent => 0 <= cent - retention < limit) * fifths / 5
      })

      expect cover.split(Money.units(cost), Money.units(deductible)) == Split {
        deducted: Money.units(cost - left.size),
        retained: Money.units(left.size - paid),
        reinsured: Money.units(paid),
      }
    }
  }
}
