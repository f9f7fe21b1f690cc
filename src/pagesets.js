// Sends a visitor on from an old address. A server can't do this, since it never sees the anchor.
{
  const forward = () => {
    let anchor = location.hash.slice(1);
    try {
      anchor = decodeURIComponent(anchor);
    } catch {
      // It isn't one of our anchors, so only the fallback can apply.
    }

    const notice = document.getElementById(anchor) ?? document.querySelector(".pagesets-fallback");
    const link = notice?.classList.contains("pagesets-forward") && notice.querySelector("a");
    if (link) location.replace(link.href);
  };

  addEventListener("hashchange", forward);
  forward();
}
