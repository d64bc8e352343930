// What the figures rest on, for someone who has to defend them.

pub view Method() {
  <footer>
    <section>
      <h2>"Where the need comes from"</h2>
      <p>
        "Each half hour goes through the Erlang C waiting formula, with the value of each curve at its middle. The need is the smallest number of counselors that meets your target. The proposed shifts cover what your bookings leave of it, in as few hours as your shift settings allow."
      </p>
    </section>
    <section>
      <h2>"What overloaded means"</h2>
      <p>
        "The calls bring at least as many minutes as the counselors have, so the queue never clears. There's no honest waiting time for that, and none is shown."
      </p>
    </section>
    <section>
      <h2>"What the formula leaves out"</h2>
      <p>
        "It supposes that calls arrive at random, that nobody hangs up or takes a break, and that each half hour stands alone. Long calls spill over, so expect the strain to last a little past a peak."
      </p>
    </section>
  </footer>
}
