# Notes

## Open questions about the spec

- **How do clients reach the store?** The spec asks for a command that drives the engine, so one
  script speaks for all writers and clients, and there's no network. A client is slow when the
  script says that it is.
- **Who remembers a subscription across a kill?** The client does. It reconnects with the version
  of the last bundle that it applied and the queries that it holds, since the store can't know
  which bundles arrived before the kill.
- **Does every commit send every client a bundle?** No, only the clients that it touches. The
  results of the others are already right for the new commit.
- **How long is history kept?** Until a script asks for it to be dropped.

## Rules that must always hold

1. My lists never disagree: all the results in a bundle come from one committed moment.
2. When I apply a bundle, I have exactly what fresh queries would return at that moment, even if I
   was slow or the store was killed.
3. I never miss a change: once I'm keeping up, every commit that changes my results reaches me.
4. My query is rerun only when a write falls within something that it examined.
5. A commit that anyone has been told about survives a kill or a power cut.
6. A commit happens whole or not at all, and nobody sees its writes before it does.
