.track { position: relative; display: grid; gap: 6px; margin: 0 10px 0 46px; padding: 3px 0 12px; border-bottom: 3px solid var(--edge) }

.bar { position: relative; height: 7px; border-radius: 0 4px 4px 0; background: var(--tint); transition: width 0.25s linear }
.stopped .bar { transition: none }
.bar span { position: absolute; left: -46px; color: var(--tint); font-size: 12px; line-height: 7px }

/* A bar that no squeeze can pass runs off the end of the scale. */
.unsinkable::after { content: ""; position: absolute; inset: 0 -16px 0 95%; background: linear-gradient(90deg, var(--tint) 50%, transparent) }

.fill { position: absolute; inset: 0 auto -3px 0; background: #0b152699; border-bottom: 3px solid var(--aqua); box-shadow: 1px 0 var(--cream), inset -1px 0 var(--cream) }

/* The slider lies along the foot of the gauge, and only its thumb shows. */
.steady {
  position: relative;
  display: block;
  width: calc(100% - 36px);
  height: 36px;
  margin: -20px 0 -4px 36px;
  padding: 0;
  appearance: none;
  background: none;
}

.steady::-webkit-slider-runnable-track { height: 20px; background: none }
.steady::-moz-range-track { background: none }
.steady::-moz-range-progress { background: none }

.steady::-webkit-slider-thumb {
  width: 20px;
  height: 20px;
  margin: 0;
  appearance: none;
  border: 0;
  border-radius: 50%;
  background: var(--cream);
  box-shadow: none;
}

.steady::-moz-range-thumb { width: 20px; height: 20px; border: 0; background: var(--cream) }

p { color: var(--faint); font-size: 0.83rem; text-align: center }
label { display: inline; font: inherit; color: inherit }
