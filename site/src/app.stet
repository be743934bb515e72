import ./views/stage { Stage }

view Page() {
  <main class="dark">
    <div class="stage">
      <Stage/>
      <hgroup>
        <h1>"Wyvern on the Turbine"</h1>
        <p>"She only wants a nap."</p>
      </hgroup>
    </div>
  </main>
}
