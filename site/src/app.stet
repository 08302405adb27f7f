// Plans the recording sessions for a film score.
import ./desk
import ./views/board { Board }
import ./views/summary { Summary }

view Page() {
  <main>
    <header class="masthead">
      <h1>{desk.current.title}</h1>
      <Summary/>
    </header>
    <Board/>
  </main>
}
