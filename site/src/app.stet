// The page: a canvas that fills the window, with a few controls over it.
import widgets/toasts { ToastList }
import widgets/tooltips { Tooltips }
import ./page/commands
import ./page/guide { Guide }
import ./page/panels { Masthead, MoundCard, Signs }
import ./page/session
import ./page/stage { Stage }
import ./page/toolbar { Toolbar }

view Page() {
  <main class="dark" on.keydown={commands.hear_key(event)}>
    <Stage/>
    if session.has_gpu == false {
      <p class="no-gpu" role="alert">"This page needs WebGPU."</p>
    } else {
      <Signs/>
      <Masthead/>
      if session.chosen_suburb is some(suburb) { <MoundCard suburb={suburb}/> }
      <Toolbar/>
    }
    if commands.shows_guide { <Guide/> }
    <Tooltips/>
    <ToastList/>
  </main>
}
