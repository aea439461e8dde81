import ./views/stage { Stage }

view Page() {
  <div class="page light">
    <header><h1>"Three Children, One Coat"</h1></header>
    <main><Stage/></main>
  </div>
}
