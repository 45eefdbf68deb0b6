// The game's two currencies: fate's coins and your hearts.

// The last `spent` of the coins are drawn empty.
pub view Coins(count: Int, spent: Int = 0) {
  <span class="coins" role="img" aria-label={(count - spent).with_noun("coin", "coins")}>
    for place in 0..count {
      <span class="coin" class.spent={place >= count - spent}></span>
    }
  </span>
}

pub view Hearts(count: Int) {
  <span class="hearts" role="img" aria-label={count.with_noun("heart", "hearts")}>
    {"♥".repeat(count)}
  </span>
}
