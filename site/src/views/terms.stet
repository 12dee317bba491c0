// The sliders for a price and a warranty.
import ../rules/forecast { promised_sittings }
import ../rules/market { Opinion }
import ../rules/warranty { Terms }
import ./words { dollars }

pub view TermsFields(terms: Terms, opinion: Opinion, on.change: Terms) {
  <label>
    <span>"Warranty" <b id="years">{terms.years.with_noun("year", "years")}</b></span>
    <input
      type="range"
      aria-label="Warranty"
      min="1"
      max="10"
      value={terms.years}
      on.input={on.change(Terms { ..terms, years: value })}
    />
    <small id="promise">
      "A full refund for any chair that breaks within {promised_sittings(opinion.market, terms.years).with_commas()} sittings."
    </small>
  </label>
  <label>
    <span>"Price" <b id="price">{dollars(terms.price)}</b></span>
    <input
      type="range"
      aria-label="Price"
      min="20"
      max="300"
      value={terms.price}
      on.input={on.change(Terms { ..terms, price: value })}
    />
    <small id="orders">
      "{opinion.monthly_orders(terms).with_noun("order", "orders")} a month. "
      "With this warranty, the last buyer walks away at {dollars(opinion.top_price(terms.years))}."
    </small>
  </label>
}
