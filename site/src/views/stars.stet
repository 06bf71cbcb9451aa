import icons { Icon }

// A row of three stars, with the first `won` filled in.
pub view Stars(won: Int, ...span) {
  <span class="star-row" ...>
    for star in 0..3 {
      <span class.won={star < won}><Icon name={icons.star}/></span>
    }
  </span>
}
