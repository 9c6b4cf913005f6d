.pair { display: grid; grid-template-columns: 1fr 1fr; gap: 4px 10px; text-align: center }
.pair p { color: var(--faint); font-size: 0.9rem }
.pair b { color: var(--cream); font-variant-numeric: tabular-nums }

.big { min-height: 48px; padding: 0 8px; border-radius: 12px; font-weight: 700; white-space: nowrap }

.squeeze {
  border: 0;
  background: var(--aqua);
  color: var(--night);
  touch-action: none;
  user-select: none;
  -webkit-user-select: none;
  transition: scale 0.15s;
}

.squeeze.held { scale: 0.94 1.03; background: #b8f4f8 }
.warm { border: 1.5px solid var(--ember); background: none; color: var(--ember) }
.warm[aria-pressed="true"] { background: var(--ember); color: var(--night); box-shadow: 0 0 22px #ff7a3c66 }

@media (max-width: 374px) {
  .big { white-space: normal; line-height: 1.1 }
}

@media (min-width: 1100px) and (max-height: 760px) {
  .big { min-height: 40px }
}
