// The key to the colors, and a page that explains the census.
import widgets/dialog

// The longer key keeps its room while the naive count's is shown, so that the sea doesn't jump.
pub view Key(is_naive: Bool) {
  <div class="keys">
    <ul class="key" class.unseen={is_naive} aria-label="Key">
      <li class="uncounted">"not yet counted"</li>
      <li class="marker">"marker"</li>
      <li class="counted">"counted"</li>
      <li class="frozen">"its frozen record"</li>
    </ul>
    if is_naive {
      <ul class="key" aria-label="Key">
        <li class="frozen">"found"</li>
        <li class="doubled">"doubles"</li>
        <li class="missed">"missed"</li>
      </ul>
    }
  </div>
}

pub view Help() {
  var is_open = false

  <button class="ghost small" on.click={@is_open = true}>"How it works"</button>
  if @is_open {
    <dialog.Dialog class="guide" aria-label="The guide" on.close={@is_open = false}>
      <Algorithm/>
      <Timeline/>
      <Suggestions/>
      <button class="primary" on.click={@is_open = false}>"Back to the sea"</button>
    </dialog.Dialog>
  }
}

view Algorithm() {
  <h2 tabindex="-1" autofocus>"Chandy and Lamport's snapshot"</h2>
  <ol>
    <li>
      "When an island is touched, or its first marker arrives, it records what it holds and sends "
      "a marker down each channel that leaves it. That record is its flower."
    </li>
    <li>
      "It then records the tokens that arrive by each channel, until that channel's marker does. "
      "That record is the channel's fern."
    </li>
  </ol>
  <p>
    "Nothing overtakes in a channel, so a marker always divides the tokens that have been counted "
    "from those that haven't. The print may show a moment that never was, but it's one that could "
    "have been, and every token is in it exactly once."
  </p>
  <p>
    "If you call a census off, nobody can fetch back a marker that has left, so it turns gray and "
    "rides on with the traffic to the end of its channel."
  </p>
}

view Timeline() {
  <h2>"Reading the timeline"</h2>
  <p>
    "The timeline is a space-time diagram of your census. Each island has a line, time runs to the "
    "right, and a dot marks where the island recorded. The dots join to make the cut, with gold "
    "before it and green after. Each marker is an arrow, which is bold if it made an island record."
  </p>
  <p>
    "A blue band is the tokens that left before the cut and landed after it, so that neither "
    "island has them. They're the channel's Sent less its Received, and they're just what it "
    "recorded. No token can leave after the cut and land before it, since a marker goes ahead of "
    "it. That's why the sum is exact. Choose a channel's row to pick out its arrow and band."
  </p>
  <p>
    "Enlarge the naive count's print to see the clerk's cut, which tokens cross both ways. The "
    "clerk counts a channel with the island at its start, so what comes out between the visits to "
    "its two ends is gained (cream) if the start came first, and otherwise lost (red). A token can "
    "cross several times, so those needn't equal the doubles and the misses."
  </p>
}

view Suggestions() {
  <h2>"Things to try"</h2>
  <ul>
    <li>
      "Drag against a channel's flow to hold its marker back, and watch the ferns beyond it grow."
    </li>
    <li>
      "Look for the channels with no fern. They're the paths by which the first markers came."
    </li>
    <li>"Touch a second island while a census is under way. The two waves make one count."</li>
    <li>"Touch Lantern. Then drag from it to Eider to dig a way back, and touch it again."</li>
    <li>
      "Raise a storm, or zoom in until you can see the tokens one by one. Drag the water, or press "
      "the arrow keys, to look around."
    </li>
  </ul>
}
