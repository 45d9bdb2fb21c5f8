<style>
body { margin: 0 }
section > svg { display: block }
section + section { break-before: page }
/* A page is just as high as A4. Trimming its empty foot keeps rounding from adding a blank sheet. */
section { width: 279mm; height: 208mm; overflow: hidden }
</style>
