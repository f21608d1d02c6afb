// The frame around each chart.

pub view Panel(id: HtmlName, title: Str, hint: Str, children: view(), button: view()) {
  <section id={id} class="panel" aria-label={title}>
    <header>
      <div>
        <h2>{title}</h2>
        <p class="muted">{hint}</p>
      </div>
      button()
    </header>
    children()
  </section>
}
