<style>@page { size: landscape; margin: 0mm }</style>
