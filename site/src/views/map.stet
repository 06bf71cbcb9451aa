// The map: corridors, then a plaque for each word, and then the people who stand on them.
import /site/src/game
import /site/src/rules/floor { Room }
import /site/src/rules/position { Usher }
import ./figures { Chair, ExitSign, SpeakerFigure, UsherFigure }
import ./geometry { Point, center_of, chair_footing, footing_of, map_height, map_width }

pub view PalaceMap() {
  <svg
    viewBox="0 0 {map_width(game.plan)} {map_height(game.plan)}"
    role="img"
    aria-label="A map of the {game.sitting.setup.place.title}"
  >
    for at, corridor in game.plan.corridors key at {
      (first, last) = (corridor.rooms[0], corridor.rooms[corridor.rooms.size - 1])
      <g class="corridor" class.near={corridor.rooms.has(game.shown.speaker)}>
        <Line from={first} to={last} class="border"/>
        <Line from={first} to={last} class="pile"/>
      </g>
    }
    for room in 0..game.plan.words.size { <Plaque room={room}/> }
    <Standing at={chair_footing}><Chair/></Standing>
    <Person room={game.shown.speaker} id="speaker"><SpeakerFigure mood={game.mood}/></Person>
    for usher in Usher.all {
      <Person room={game.shown.room_of(usher)} id="usher-{usher.name}">
        if game.selected == usher and game.chase.outcome() == :undecided {
          <ellipse class="spotlight {usher.name}" cy="-32" rx="30" ry="36"/>
        }
        <UsherFigure usher={usher}/>
      </Person>
    }
    if game.previewed is some(move) {
      <Standing at={footing_of(game.plan, move.to)} class="ghost-usher" key={move}>
        <UsherFigure usher={move.usher}/>
      </Standing>
    }
  </svg>
}

view Line(from: Room, to: Room, ...line) {
  (start, end) = (center_of(game.plan, from), center_of(game.plan, to))
  <line x1={start.x} y1={start.y} x2={end.x} y2={end.y} .../>
}

view Standing(at: Point, children: view(), ...g) {
  <g class="standing" style.transform="translate({at.x}px, {at.y}px)" ...>children()</g>
}

// A new key starts the hop again each time that he changes rooms.
view Person(room: Room, id: HtmlName, children: view()) {
  <Standing at={footing_of(game.plan, room)} id={id} on.click={choose(room)}>
    <g class="hop" key={room}>children()</g>
  </Standing>
}

// A click on an usher selects him, and one on any other word sends somebody there.
fn choose(room: Room) {
  match Usher.all.first_where(usher => game.shown.room_of(usher) == room) {
    some(usher) => game.select(usher)
    none => game.send_to(game.plan.words[room])
  }
}

view Plaque(room: Room) {
  word = game.plan.words.get(room) else return
  center = center_of(game.plan, room)
  occupant = Usher.all.first_where(usher => game.shown.room_of(usher) == room)
  arrival = game.move_for(room)?.usher
  is_open = game.safe_exits.has(room)
  is_shut = game.exits.has(room) and not is_open

  <g
    class="room"
    class.speaker={room == game.shown.speaker}
    class.manned={occupant is not none}
    class.reachable={arrival is not none}
    class.pike={occupant == :pike or arrival == :pike}
    class.mace={occupant == :mace or arrival == :mace}
    class.open={is_open}
    class.shut={is_shut}
    data-word={word}
    transform="translate({center.x} {center.y})"
    on.click={choose(room)}
    on.pointermove={game.point_at(game.move_for(room))}
    on.pointerleave={game.point_at(none)}
  >
    // This is larger than the plaque, to suit a finger.
    <rect class="target" x="-50" y="-36" width="100" height="72"/>
    if game.notice is some(:hint(move)) and move.to == room {
      <rect class="hint-ring" x="-42" y="-24" width="84" height="48" rx="15"/>
    }
    <rect class="plaque" x="-35" y="-17" width="70" height="34" rx="9"/>
    <text y="8">{word}</text>
    if is_open or is_shut {
      <g transform="translate(-34 15)"><ExitSign is_open={is_open} key={is_open}/></g>
    }
  </g>
}
