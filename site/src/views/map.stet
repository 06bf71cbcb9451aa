// The map: corridors, then a plaque for each word, and then the people who stand on them.
import /site/src/game
import /site/src/rules/floor { Room }
import /site/src/rules/position { Usher }
import ./figures { Chair, SpeakerFigure, UsherFigure }
import ./geometry { Point, center_of, chair_footing, footing_of, map_height, map_width }

pub view PalaceMap() {
  <svg
    viewBox="0 0 {map_width(game.plan)} {map_height(game.plan)}"
    role="img"
    aria-label="A map of the {game.sitting.setup.place.title}"
  >
    for at, corridor in game.plan.corridors key at {
      (first, last) = (corridor.rooms[0], corridor.rooms[corridor.rooms.size - 1])
      <g class="corridor" class.near={corridor.rooms.has(game.shown.speaker)}>
        <Line from={first} to={last} class="border"/>
        <Line from={first} to={last} class="pile"/>
      </g>
    }
    for room in 0..game.plan.words.size { <Plaque room={room}/> }
    <Standing at={chair_footing}><Chair/></Standing>
    <Standing at={footing_of(game.plan, game.shown.speaker)} id="speaker">
      <SpeakerFigure mood={:smug}/>
    </Standing>
    for usher in Usher.all {
      <Standing at={footing_of(game.plan, game.shown.room_of(usher))} id="usher-{usher.name}">
        <UsherFigure usher={usher}/>
      </Standing>
    }
  </svg>
}

view Line(from: Room, to: Room, ...line) {
  (start, end) = (center_of(game.plan, from), center_of(game.plan, to))
  <line x1={start.x} y1={start.y} x2={end.x} y2={end.y} .../>
}

view Standing(at: Point, children: view(), ...g) {
  <g class="standing" style.transform="translate({at.x}px, {at.y}px)" ...>children()</g>
}

view Plaque(room: Room) {
  word = game.plan.words.get(room) else return
  center = center_of(game.plan, room)

  <g
    class="room"
    class.speaker={room == game.shown.speaker}
    class.pike={room == game.shown.pike}
    class.mace={room == game.shown.mace}
    class.manned={room == game.shown.pike or room == game.shown.mace}
    data-word={word}
    transform="translate({center.x} {center.y})"
  >
    <rect class="plaque" x="-35" y="-17" width="70" height="34" rx="9"/>
    <text y="8">{word}</text>
  </g>
}
