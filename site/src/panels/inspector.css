.inspector { padding-top: 6px }
.inspector :global([role="tablist"]) { gap: 0; margin: 0 }
.inspector :global([role="tab"]) { flex: 1; justify-content: center; padding-inline: 0; --primary: var(--tint) }

.name::before {
  content: "";
  display: inline-block;
  width: 9px;
  height: 9px;
  margin-right: 5px;
  border-radius: 50%;
  background: var(--tint);
}

.details { display: grid; gap: 10px; margin: 0; padding: 0 }

/* There's room for the longest verdict, so that the controls below it keep still. */
#verdict { min-height: 3lh; color: var(--faint); font-size: 0.93rem; line-height: 1.35 }
#verdict b { color: var(--tint) }

@media (max-height: 760px) {
  .details { gap: 6px }
  #verdict { min-height: 2lh }
}
