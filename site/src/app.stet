import ./plan { Plan }

view Page() {
  <div class="page light">
    <header class="masthead"><h1>"Plumb Line Template"</h1></header>
    <main><Plan/></main>
  </div>
}
