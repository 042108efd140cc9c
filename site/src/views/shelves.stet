// The shelves that combs lie on, in the rack and in the slots.

pub view Shelves(
  title: Str,
  advice: Str,
  is_warning: Bool = false,
  is_announced: Bool = false,
  children: view(),
  ...section,
) {
  <section aria-label={title} ...>
    <header>
      <h2>{title}</h2>
      <p
        class="aside"
        class.hopeless={is_warning}
        aria-live={if is_announced { some("polite") } else { none }}
      >
        {advice}
      </p>
    </header>
    children()
  </section>
}

pub view Shelf(children: view()) {
  <div class="shelf">children()</div>
}

// A place on a shelf that can be pressed.
pub view Tile(has_comb: Bool = false, children: view(), ...button) {
  <button class="plain tile" class.comb={has_comb} ...>children()</button>
}
