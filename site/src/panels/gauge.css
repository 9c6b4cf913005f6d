.gauge { position: relative }
.pins { position: relative; height: 30px; margin: 0 10px }

.pin {
  position: absolute;
  min-width: 20px;
  padding: 0 4px;
  translate: -50%;
  border-radius: 10px;
  background: var(--tint);
  color: var(--night);
  font: 700 12px / 20px var(--font-sans);
  text-align: center;
  transition: left 0.25s linear;
}

.pin::after {
  content: "";
  position: absolute;
  top: 100%;
  left: calc(50% - 1px);
  width: 2px;
  height: 18px;
  background: var(--tint);
}

.track { height: 8px; margin: 0 10px; overflow: hidden; border-radius: 4px; background: var(--edge) }
.fill { height: 100%; background: var(--aqua) }

/* The slider lies over the gauge, and only its thumb shows. */
input {
  position: absolute;
  top: 16px;
  width: 100%;
  height: 36px;
  margin: 0;
  padding: 0;
  appearance: none;
  background: none;
}

input::-webkit-slider-runnable-track { height: 20px; background: none }
input::-moz-range-track { background: none }
input::-moz-range-progress { background: none }

input::-webkit-slider-thumb {
  width: 20px;
  height: 20px;
  margin: 0;
  appearance: none;
  border: 0;
  border-radius: 50%;
  background: var(--cream);
  box-shadow: none;
}

input::-moz-range-thumb { width: 20px; height: 20px; border: 0; background: var(--cream) }

p { padding-top: 10px; color: var(--faint); font-size: 0.85rem; text-align: center }
label { display: inline; font: inherit; color: inherit }
