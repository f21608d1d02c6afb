// The frame around each chart.

pub view Panel(id: HtmlName, title: Str, hint: Str, children: view()) {
  <section id={id} class="panel" aria-label={title}>
    <header>
      <h2>{title}</h2>
      <p class="muted">{hint}</p>
    </header>
    children()
  </section>
}
