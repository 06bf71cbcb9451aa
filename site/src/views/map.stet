// The map: corridors, then a plaque for each word, and then the people who stand on them.
import /site/src/acting
import /site/src/game
import /site/src/notices
import /site/src/plan { Corridor }
import /site/src/rules/floor { Room }
import /site/src/rules/position { Usher }
import ./cast { Cast }
import ./figures { ExitSign }
import ./geometry { Camera, center_of, close_up, map_height, map_width }

pub view PalaceMap() {
  camera = if acting.scene == :seated { close_up(game.plan) } else { Camera {} }

  <svg
    viewBox="0 0 {map_width(game.plan)} {map_height(game.plan)}"
    role="img"
    aria-label="A map of the {game.sitting.setup.place.title}, with the Speaker on {game.plan.words[game.shown.speaker]}"
  >
    <g class="camera" style.transform="translate({camera.x}px, {camera.y}px) scale({camera.scale})">
      <g class="rooms" class.faded={acting.scene == :seated}>
        for at, corridor in game.plan.corridors key at { <Carpet corridor={corridor}/> }
        for room in 0..game.plan.words.size { <Plaque room={room}/> }
      </g>
      <Cast on.choose={choose(value)}/>
    </g>
  </svg>
}

// The speaker's own corridors get the red carpet.
view Carpet(corridor: Corridor) {
  start = center_of(game.plan, corridor.rooms[0])
  end = center_of(game.plan, corridor.rooms[corridor.rooms.size - 1])

  <g class="corridor" class.near={corridor.rooms.has(game.shown.speaker)}>
    <line class="border" x1={start.x} y1={start.y} x2={end.x} y2={end.y}/>
    <line class="pile" x1={start.x} y1={start.y} x2={end.x} y2={end.y}/>
  </g>
}

// The map's clicks are a shortcut, since the ushers' cards have a button for every move.
// A click on an usher selects him, and one on any other word sends somebody there.
fn choose(room: Room) {
  match Usher.all.first_where(usher => game.shown.room_of(usher) == room) {
    some(usher) => game.select(usher)
    none => game.send_to(game.plan.words[room])
  }
}

view Plaque(room: Room) {
  word = game.plan.words.get(room) else return
  center = center_of(game.plan, room)
  occupant = Usher.all.first_where(usher => game.shown.room_of(usher) == room)
  arrival = game.move_for(room)?.usher
  is_open = game.safe_exits.has(room)
  is_shut = game.exits.has(room) and not is_open

  <g
    class="room"
    class.speaker={room == game.shown.speaker}
    class.manned={occupant is not none}
    class.reachable={arrival is not none}
    class.pike={occupant == :pike or arrival == :pike}
    class.mace={occupant == :mace or arrival == :mace}
    class.open={is_open}
    class.shut={is_shut}
    role="presentation"
    data-word={word}
    transform="translate({center.x} {center.y})"
    on.click={choose(room)}
    on.pointermove={game.point_at(game.move_for(room))}
    on.pointerleave={game.point_at(none)}
  >
    // This is larger than the plaque, to suit a finger.
    <rect class="target" x="-50" y="-36" width="100" height="72"/>
    if notices.showing is some(:hint(move)) and move.to == room {
      <rect id="hint-ring" class="hint-ring" x="-42" y="-24" width="84" height="48" rx="15"/>
    }
    <rect class="plaque" x="-35" y="-17" width="70" height="34" rx="9"/>
    <text y="8">{word}</text>
    if is_open or is_shut {
      <g transform="translate(34 -16)"><ExitSign is_open={is_open} key={is_open}/></g>
    }
  </g>
}
