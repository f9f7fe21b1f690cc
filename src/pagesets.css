:root { color-scheme: light dark; }
body { max-width: 48rem; margin: 0 auto; padding: 1rem; font: 1rem/1.5 system-ui, sans-serif; }
h1, h2, h3, h4, h5, h6, nav { overflow-wrap: anywhere; }
main > h1:first-child { scroll-margin-top: 100vh; }
pre { overflow-x: auto; padding: 0.75rem; background: #8882; }
.breadcrumbs ol { margin: 0; padding: 0; }
.breadcrumbs li { display: inline; }
.breadcrumbs li + li::before { content: "\203a\a0"; }
.contents ul { columns: 14rem; }
.pager { display: flex; gap: 1rem; margin-top: 2rem; padding-top: 1rem; border-top: 1px solid #8886; }
.pager [rel=next] { margin-left: auto; text-align: end; }
.pagesets-forward[id]:not(:target) { display: none; }
.pagesets-forward:target { padding: 0.75rem; background: #fc04; scroll-margin-top: 100vh; }
.pagesets-forward:target ~ .pagesets-fallback { display: none; }
