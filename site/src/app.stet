// Hands All the Way: zoom into a hand whose fingertips grow more hands, and hunt for a ring.
import widgets/dialog
import widgets/toasts
import widgets/tooltips
import ./artwork
import ./atlas { Atlas }
import ./chooser
import ./controls
import ./double_clicks
import ./game
import ./help
import ./keys
import ./maze { Maze }
import ./mazes
import ./notebook
import ./play
import ./progress { Progress }
import ./quest
import ./saving
import ./sound
import ./stage

// No control starts over, which erases a notebook, until the player has said yes.
claim before play.start_over(_) { dialog.confirm returned true }
claim never uses Atlas.erase except [play.start_over]
claim never uses saving.erase_earlier_save except [play.start_over]
claim never uses game.Game.new except [Atlas.progress_in, game.par]

// Every maze comes from its number alone, and no dive goes around the record.
claim never uses Maze.checked except [mazes.numbered]
claim never uses game.Game.dive except [Progress.dive, game.par]

view Page() {
  <main
    class="game light"
    on.keydown={keys.press(event)}
    on.pointerdown={double_clicks.press(event)}
    on.pointerup={double_clicks.lift(event)}
  >
    <artwork.Definitions/>
    <section class="world in-{play.pose.region.name}">
      <stage.Stage/>
      <header>
        <h1>"Hands All the Way"</h1>
        <sound.Button/>
        <help.Button/>
      </header>
      <help.FirstHint/>
      <p class="whereabouts" role="status">
        <strong>{play.pose.label}</strong>
        <span>" {play.pose.region.label} · depth {play.depth.with_commas()}"</span>
      </p>
      <controls.Fingers/>
      <controls.Trail/>
    </section>
    <quest.Quest/>
    <notebook.Notebook/>
    <chooser.Dialog/>
    <help.Dialogs/>
    <toasts.ToastList/>
    <tooltips.Tooltips/>
  </main>
}
