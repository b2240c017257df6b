// A row of large buttons that wraps on a phone, and takes no room if it's empty.
pub view ButtonRow(children: view()) { <div class="buttons">children()</div> }
