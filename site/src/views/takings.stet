// The sales and refunds so far, beside the newest letter.
import ../rules/returns { latest_complaint }
import ../session
import ./letter { Letter }
import ./sales_and_refunds { SalesAndRefunds }

pub view Takings() {
  <div class="with-post">
    <SalesAndRefunds/>
    if latest_complaint(session.factory) is some(complaint) { <Letter complaint={complaint}/> }
  </div>
}
