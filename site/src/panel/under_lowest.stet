// Says when automatic blocks are under the lowest price, since nothing will lift them to it.
import ../session

pub view UnderLowest() {
  count = session.report.under_lowest

  <div class="under-lowest" role="status">
    if count == 1 {
      <p>
        <b>"1 block is under the lowest price."</b>
        " To start it afresh, paint it Free and make it automatic again."
      </p>
    } else if count > 1 {
      <p>
        <b>"{count} blocks are under the lowest price."</b>
        " To start them afresh, paint them Free and make them automatic again."
      </p>
    }
  </div>
}
