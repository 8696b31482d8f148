.field { display: flex; flex-wrap: wrap; gap: .5rem }
.vacant { opacity: .2 }
.scratches { margin: .4rem 0 0; font-size: .9rem }
.own-pot { --pot-size: 4rem; display: flex; align-items: center; gap: 1rem }
.own-pot h2 { font-size: clamp(1.15rem, 4vw, 1.5rem) }
.finalist { --pot-size: 8rem; display: grid; justify-items: center; gap: .5rem; padding-block: 3rem 2.5rem; text-align: center }
