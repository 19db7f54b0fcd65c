import ./views/fabric { CrochetTexture }
import ./views/preview { Preview }

view Page() {
  <div class="page">
    <header class="masthead">
      <hgroup>
        <h1>"Yarn Pooling"</h1>
        <p>"Find the blanket that's hiding in your variegated yarn."</p>
      </hgroup>
    </header>
    <main><Preview/></main>
    <CrochetTexture/>
  </div>
}
