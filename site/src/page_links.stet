// The links under a list that the server sends a page at a time, newest first.

// `address` is the newest page's, and `items` is what's listed, such as "changes".
pub view PageLinks(address: Href, items: Str, is_newest: Bool, older: Int?) {
  <nav class="row" aria-label="Pages">
    if not is_newest { <a href={address}>"Newest {items}"</a> }
    if older is some(from) {
      <a class="end" href="{address}?from={from}">"Older {items}"</a>
    }
  </nav>
}
