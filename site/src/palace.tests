import ./plan { Corridor, Spot }
import ./rules/floor { Floor }
import ./rules/solver { all_positions, solve }

test "each place's list has no word twice, and only capital letters" {
  expect Place.all.map(place => place.plan().words.size) == [12, 17, 22, 27, 33]
  for place in Place.all {
    words = place.plan().words
    expect Set.of(words).size == words.size
    expect words.all(word => word.bytes.all(letter => letter is 'A'..='Z'))
  }
}

// Walks from a corridor's first room to its last, in the direction that belongs to its letter.
fn spots_along(plan: Plan, corridor: Corridor) -> List<Spot> {
  (across, down) = match corridor.letter {
    :first => (2, 0)
    :middle => (-1, 1)
    :last => (1, 1)
  }

  var spot = plan.spots[corridor.rooms[0]]
  var spots: List<Spot> = [spot]
  while spot != plan.spots[corridor.rooms[corridor.rooms.size - 1]] {
    expect spots.size < 10
    spot = Spot { column: spot.column + across, row: spot.row + down }
    spots.push(spot)
  }

  spots
}

test "every corridor is straight, passes only its own words, and crosses no other" {
  for place in Place.all {
    plan = place.plan()
    var crossed = List<Spot>()
    for corridor in plan.corridors {
      spots = spots_along(plan, corridor)
      expect spots.filter_map(spot => plan.spots.find(spot))
        == corridor.rooms.map(room => Int(room))
      for spot in spots.filter(spot => not plan.spots.has(spot)) {
        expect not crossed.has(spot)
        crossed.push(spot)
      }
    }

    expect not plan.spots.has(Spot { column: 0, row: 0 })
  }
}

test "two words share a corridor just when there's a move between them" {
  for place in Place.all {
    plan = place.plan()
    floor = Floor(plan.words)
    for from in 0..plan.words.size {
      shared = plan.corridors.filter(it => it.rooms.has(from)).flat_map(it => it.rooms)
      expect shared.filter(to => to != from).sorted() == floor.neighbors(from)
    }
  }
}

// The longest chases were worked out by a separate solver, when the maps were drawn.
test "he can't run forever in any place" {
  set_time_limit(120s)

  longest = Place.all.map(place => {
    solution = solve(Floor(place.plan().words))
    positions = all_positions(solution.floor.words).filter(it => it.pike != it.mace)
    positions.map(it => solution.delay(it) else 999).max() else 0
  })

  expect longest == [5, 8, 11, 12, 17]
}
