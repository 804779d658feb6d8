// Hands All the Way: zoom into a hand whose fingertips grow more hands, and hunt for a ring.
import widgets/toasts
import widgets/tooltips
import ./artwork
import ./controls
import ./notebook
import ./play
import ./quest
import ./stage

view Page() {
  <main class="game light">
    <artwork.Definitions/>
    <section class="world in-{play.pose.region.name}">
      <stage.Stage/>
      <header>
        <h1>"Hands All the Way"</h1>
      </header>
      <p class="whereabouts" role="status">
        <strong>{play.pose.label}</strong>
        <span>" {play.pose.region.label} · depth {play.depth.with_commas()}"</span>
      </p>
      <controls.Fingers/>
      <controls.Trail/>
    </section>
    <quest.Quest/>
    <notebook.Notebook/>
    <toasts.ToastList/>
    <tooltips.Tooltips/>
  </main>
}
