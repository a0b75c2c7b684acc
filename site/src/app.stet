import ./views/pace_chart { PaceChart }

view Page() {
  <div class="desk">
    <h1>"Marathon Split Review"</h1>
    <main><PaceChart/></main>
  </div>
}
