pub view Explanation() {
  <footer>
    <section>
      <h2>"Why it rolls level"</h2>
      <p>
        "A wheel pivots on the point where it touches the ground, so its axle moves level only if that "
        "point is straight below it. The ground must then lie exactly one spoke's length down, "
        "whichever spoke that is. Each stone and axle has just one such track."
      </p>
    </section>
    <section>
      <h2>"How ground becomes a wheel"</h2>
      <p>
        "Deep ground turns a wheel slowly, and shallow ground turns it fast. The stretch that you "
        "draw is sunk until a whole number of them turn it exactly once. At any other depth, the "
        "wheel's two ends wouldn't meet."
      </p>
    </section>
    <section>
      <h2>"What can go wrong"</h2>
      <p>
        "A part that the axle can't see could never be set down below it, so it's corrected, in "
        <span class="violet">"violet"</span>
        ". A sharp lobe may still strike the track on its way past, as a triangle's corners do. "
        "Those places get a "
        <span class="red">"red flag"</span>
        "."
      </p>
    </section>
  </footer>
}
