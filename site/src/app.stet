import widgets/toasts
import ./trail
import ./views/explorer { Explorer }
import ./views/venn { Venn }

view Page() {
  <div class="page">
    <header class="masthead">
      <h1><Venn relation={:overlapping}/>"Almost the Same Term"</h1>
    </header>
    <main>
      if trail.walked is some(chain) { <Explorer chain={chain}/> }
    </main>
    <toasts.ToastList/>
  </div>
}
