// Flea on a Gong.
import ./gong { Gong }
import ./surface { Surface }

view Page() {
  <main class="dark">
    <div class="stage"><Surface gong={Gong {}}/></div>
  </main>
}
