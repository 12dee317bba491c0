// The sliders for a price and a warranty.
import ../finger
import ../rules/forecast { promised_sittings }
import ../rules/market { Opinion }
import ../rules/warranty { Terms }
import ./words { dollars }

pub view TermsFields(terms: Terms, opinion: Opinion, on.change: Terms) {
  <label>
    <span>"Warranty" <b id="years">{terms.years.with_noun("year", "years")}</b></span>
    <Slider
      aria-label="Warranty"
      min="1"
      max="10"
      position={terms.years}
      on.move={on.change(Terms { ..terms, years: value })}
    />
    <small id="promise">
      "A full refund for any chair that breaks within {promised_sittings(opinion.market, terms.years).with_commas()} sittings."
    </small>
  </label>
  <label>
    <span>"Price" <b id="price">{dollars(terms.price)}</b></span>
    <Slider
      aria-label="Price"
      min="20"
      max="300"
      position={terms.price}
      on.move={on.change(Terms { ..terms, price: value })}
    />
    <small id="orders">
      "{opinion.monthly_orders(terms).with_noun("order", "orders")} a month. "
      "With this warranty, the last buyer walks away at {dollars(opinion.top_price(terms.years))}."
    </small>
  </label>
}

// The browser moves a knob to a finger as soon as it lands, even if it then scrolls the page. So
// that move is held back until the finger turns out to be dragging or tapping.
view Slider(position: Int, on.move: Int, ...input) {
  var is_touched = false
  var held: Int? = none

  fn end_touch() {
    @is_touched = false
    @held = none
  }

  <input
    type="range"
    value={position}
    on.touchstart={@is_touched = true}
    on.input={if @is_touched and not finger.is_dragging { @held = value } else { on.move(value) }}
    on.pointerup={if finger.is_tapping and @held is some(tapped) { on.move(tapped) }}
    on.touchend={end_touch()}
    on.touchcancel={end_touch()}
    ...
  />
}
