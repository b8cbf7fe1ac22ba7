// Two Bicycles, One Lorry: a card game of bluff and bananas.
import ./art/shapes { SharedShapes }
import ./ride
import ./summit/summit { Summit }
import ./table/table { Table }

view Page() {
  <main class="light">
    <SharedShapes/>
    if ride.phase == :title {
      <button on.click={ride.start(:deo)}>"Ride with Déo"</button>
    } else if ride.finished_game is some(game) {
      <Summit game={game}/>
    } else {
      <Table/>
    }
  </main>
}
