1-plug /////////////wE=
2-plug-7-lb ////////f/////////3/////9//////9////
2-plug-8-lb ///9/d///rv6v9X32v91//f1v1/v/+vX//76/v///w8=
2-plug-9-lb ///7/39e/fmP3/vP/+ff93/+v/nb7//z/3//39vvi9///+//
2-plug-10-lb /////3///v8//zf//3/2HrO8/vu57/t8vt7vz9v/fn9+fX///P///w8=
2-plug-11-lb f737///////////////////////+//////9/////////////
2-plug-12-lb //+lv+9u/37r3f//Xdf7/3V7vb773/7z+7q9/v7//w8=
2-plug-13-lb /////f////3/////7////////7///9//+/7/
2-plug-14-lb //////+//////9//////v//93//3/w8=
2-plug-15-lb ////////f9//f7////f3////
2-plug 37v3//7/f////btSly+Mf3j22Lcry38z8N/6/9Xjzx08O/dv8XkT8gafr372+KEGwN3cv2/39P2D+7yYv3O+A9Oksx8IIkOgkKBAh0ufC2gXAPLihw0dOj/Y9MFrpnEXNGjqc3e/p14mJADd0MUrdNjeAHVGIWiA70LgAGBgQAjMAg8eIVD2wGE7hwEYKGmS9eEJR45Qrmf/SAKEGALQPwoAQAVgvAMFAAAvHMkCBhZAQUZ3ENELAJoTNgCIwQAKFS4AgErg64USgAQKLMRcBIGiHc/2O0IYAooOe+AfgMQJQh6v2MsAQABBzAboj+AFQMIPTc7PGAUAgWqgekmMQACYyGjuKXACICy+L7UjGBSSFWqVP2sEABSDzOn/RcICCECCeevdkhwBgYgscpN//iFFRY4tuaH+vwEIhMW0rLX3tW01AUguM///r9BMSvurP/P/N7cNKF/r2u38P64Kut7X+y3/U6gTesZbeg8=
3-plug-12-lb n/uBdxEYMACAAgAAAGwCAAAAugAIAAQAABABQQAAAJoEggAAQFIgBIAoEAFkoAgwSJGAIoQAAYEQQJAAEBAAEAABAABAkGQBIZGEj2iIyiIgUsQgJCMAXAihCUEEQAEgPuYAAALQkEiIKwU0KTAJgACCBCAQAACKFEGCBEAAAIAAAQUAAEgAAAEBIGJBjCAEhAcEBEAGAFCAHAAAhUBChAjCJCKALQMgGAAEwBHAAgDCjABoAIAmhACgBxgSgNMhIAOwAgoQJgQSQAAECAJAsAKQYAEJQ0FgIiIiAAAAAIAAAIhweEcRJAAAARAAMcAIAJAyJMMQlCH47aiiLqeAwDBAAFAI5QQQEEqCJBxBuAy/pzOWAAAoogKAwAghghgOIagGAQSh10ADISwoACARCAIhrAM4YiA4d1uKomcBELaQGsBwo1MZ7IenCBcAGQBYQQgCEuhtDaZqqISAJ0oOD00hACywANAIAQRwAH8hiF0ECAErAgBgADACAAIADEKAaIcJw7IYgpP/5wTYIG3QzgwChISRQRAAoBBYsBEQMGgyiAgPQ/NS+LAbssKEEBIBATDGQAAgNAABEQKiWCgGmALCMnlfFcZhwE6UKK7QQACoFBZtBOT6YICUAYF37vDxszsJOkhgQK3OYMpA4B09LY9zd33U1wTkIYQYZCSC28nJFjEz39wHPZ5/O4uo1dEXwbXNipxXFlmxINvn3b3WBCf/
3-plug-13-lb /x9g9zfoDAIUPUA4qjYAAIGHBzECKBAAQgEQABCAKAAA5EEUAIKSZAwAAABAIFkFBSGBDAEIAgJSZAAYEEAAB0AAAFAAAACMCAAAgAABkExIAQAAAAQQibmMAAAAQBACYEAQASI4zcBIkCBFQ6EgLinAMSc0kEmIoAEEqCAFkACA2CFgQoQAKMACAAAAELAIAAAAAAQABYARQNAAQAQBARAAxAggIIAYgcEwDREQyAYCgBBIAMQRBEIAQpijCEdggFEFFQAcEtiRSLFpBJEBYC0YBMgAZYAQAIALAgQACcoCQAIsADKBGACABHJAAgAAgNgAAAAgEAAG+AQASBMCAAYAQAgBKRAQQ5DC8NNEgdMIaQBEAEQILgAEwBCMIZjH5LfoDLYAgBAxBggBQJQiAIAwIIIICkAQBK9KeMIBTogLIFgLrAVAHqfADpUQfCcOKS4QJgQg0iw9DFQN4BmBYb1ASZL8gYUUkKgCy5UIZDCa4CpwXEXKJaGYQEijpgYQoGEKQFpgEcAwgJAhAHAEtwEhISBALEBAAUAEAABhECALCCgCi20I/P+BcigbcBNAKTICGCEAAQ5aCHYEchgYh8O8OHgg4pRVcAFETAAAwRBHAQgQCICBAAEBBAPJILioNAqF97EbSWwAuZEGwfAJNUIHhy1YEqCIQ1PAXKUkg3WdJZWXzoqDQhqNgCAEcZBBRToOAgxZUGjH7gFJQQMA3Q0i2CAsrgxMGpmTIlgTzyMLRsMYVMFLHCZxFJxgjTPqy30BQ/m3ooBSGX2XX/vsymkkmZ7L1QU=
3-plug-14-lb /x/s/zv+WxMULwBnbo8ABfK8o4aCCAaAHdIEIAIAgREgKDGgCMIC1AIIIiIAYBSqYKCQJAlUGFUAABkAEIYQYDAAAEEAIAgQEEAAVwAAERAAknkJIjBAQKBmIANQACQAAkIUQSMqiCJAkoAIGcuMjLhCBTQthpQICYAJFBADyNABoACKMvAFQmRSQABQgxAJCDIAABgAT4AAAQAAYRICiBIGQAAAAQBEQAAgBCghNgkASEIIGEiABQxiBKAhzKGCJaAEAoakQBSgRrKhxBJuNQNgWQAVgRAQzAlmDFAOgYAGAQwADEAnAAgg1JagWJAkSQIgZYAAmAAEFIKACQEEiCAgASAQAPCfQ4IQAAEAIQSFyDAEJBm+vILMIAEQAQBhJYASCIIRNGH4jctgEQIhZgAAYISJgBQQKIYsqEEQ/PUQawUCACgRIqA3iEqEApCGaQWHMBieXQesMEBWRAAArRROBiGRN3AJAkmyHsIlTRwDAlABlAxHyoZADMDxrL42Sy5CcmZrd4GgLKJw2FFaBQAEYEEy0kgCgpCEEVAFsAQwZyAEXwgEoEAjgkCAASAIgpBggGGQ6CaG9xMAmgZMKGRCAEIAEAZpAAEDCACLwq8afHAUEjABkhEAADAGCSABIAzmBLAEmEwSw8q5OHFvIsUtEiBcZgFQYEjHBIQAyqkFGBAFAaTDofrUJAeFdyMJ3zwUscEAiGEJRgJAgTQwY6DKydHATSQsleXJaB2L5swBwAkcgKIvYNFHBYwPBExA8Gih5h8/uFmjr00y3SBthgRc3snTMlF3/wJvbYceGshCXiLolLgUDzN7y3bZQfi3p4mbhDi8
3-plug-15-lb /4f//8fffy9ECrjvneIAW7bcJKojdhHo4jRV0EA0F6II4A5FgfKAA0WJAIoKFSSKBgFAKwQpCAAgBCA0BAAEIBAQAJAEAAAIAQwAQTwAmAkSyLhj0QQIKOmcgNcCAQhAACAjAAIBAMVBQns25yAAoBCAgJGpCMEJ6EVSACTIUMAoAE4pIAQBNGQQogICWCoIgCGACiQAjIDwQEAAIARAEBPbAUCBAAiAEIkBag0GAUAKCpBEQASwAoAYdoB4AgEEERSJD2SqmYRQTgECFIsgCB3GAMAwhhhYYgkngGEfgAAAIBoIxwIxEgAxrmBBAGikBqAfYEwgRo6IEIAYbEGJkEWgCRAEEENBjiCCz08QAAIgIhAhDAVRs18ELAIJOQCRElAliCMIk6GvJ4gQAJGBRFAkBFACoBiCAQahz4ECrVYhBICARBiJWBHidNyLCiqvVBWQIiLYuAAoKGQLaAEIBmHd1nIBF6DvQ5AUBmYHRAJDAGAlkPMRAeKIAKCLWnCqhBMJAKAn2ECkfgjDDSRniWNyECYBwzxUV1DMdFOFzdRDoKMAVQIIxCIgQj/AAECIBIARwBiFQFsKi+Q6erdonUBVEItgjgCCOAIdhAiPwnRaePgSwgbABAAABD0AQiAxQwAkgSC6OOyugf/tCp8PKDElyqAjgQASQN7ARELMKMOpG7bcgwPXZ1KyBa7a5AwApIIXBRBAgZzYsAFRYSCc3qLPTrNwGB+52Y9HERIBUBHHAGNkAJCCIwUKPAwPkEXL8nmP3N746eokCCrSSSjoVjM1BGRpYZioAZP3xPxTtw8bkt9kAq1YtM7C5N21fZ5T1n+053bM4Ve85ieak03b9Q8=
3-plug-16-lb //H/P/7/7xeMYN+9eGG8a5OyDrbiVZcfQTWgjcASYYG6I4LyxoGgEGwcIpq4pA1aS8JiiBkBWBAJBAgWMUPQIENAM4eCABkgAAAQP1ABAYC/KgEB4iICYxEAYAhww08AAAAAkBDYHAwQAE0Jk5mcwwiMAAAAIkocSCJCIpEUzJgJZBZkSqITRFRXQwughogYiAAIkAlpn3IASAGAKDNEEQURnEiFH8shIEAIGARAHAxADQEgCAYQASAgBKiDBAqWxAgmAwAtGQutSDu7tBhEAAY1wQiJAOAIilAG0BlCGDEeQZsDMKqBCpClAmIWASAuABAgFADEIBoiDBBChJBNDAbARdAQSPa1CfAAEJUAgVqy/6IJRa0AJYBKWEG2Zr8SEQIhEqmEZEACLJbApgv0D1EkIKIDGKSEBBACYTySIwTcXGccBVBKBBRE3YRSAaZUzbkXrQz8ejgjCUGgM3AYVJBA6xlACJIKgeMwBAXHaKE/BegejASGtQFboECRCuoSIU3XxHiyiUEGUHKBUsNIqQCuWUoKFFDmwRJRAhwguDPcbmBiHxAIIAk9AAEGAhBAqqG/hWbAU6YsSgASQUxRrsNQOnt8CFoAAQAGYkCkAiIBjAgCiUN0ePjvHaMjSkZLIBwFQAJkAUIAMoGgkrBsgkGv70o7vmgbCQgAcyuQAgBuoE1Czirrrfua3JuX52YGDyOLwsAkIKQMdlRUSMCAGCgRUHAAsFqqj0dz4nE3sbgLBZQcGlAt1DRTJDBIgDcHmtgEDx7RybJxz4zWuekvnCicQ0kswkKXbRygwWHYuG2bc452k7c6B7rabDKs3Obmi6RdvHn7
3-plug-17-lb f/7/af79fPKC748TK9+Trs4WZ7rsXFYNZdnFLJqjzFDw7gFxsPEUlY8T0BumAAklwKMoOgkUuQ5GppkREIUTZcyQgWeAOAB/SDKpX4UsqZlkD6AgQCNemiChUjs+p7SIKBQAmJqJCDyIAEwQAcIUiAkAAgAEV0hkKON44AMAEJwZUiB0CiZiCBBhIASAAPJEQBBESQckAIACYFDyEwAYAEDAABYGDoiACFQkTZa6aEhyGIEAAoBNAghyBjllXoFwAUYVAHiWBBgkdpmBxKCORfJBgJvsCZDhLZoh5RIEKUMiBAGRwxAETRG0BUAKgYEmAdAJBCEppAog/xmCIcALYBl+AgCEQAC1QCDW5CsQQBCIEAHIAAMAhkH+sPIq2GQBUqlg1OK48Mny8WWAIIkJKCgIGBGQAViDAUrOSk8Ii1CjApekACBUUDQIUyAr5B6Sj6OP2hpQztwfEAWvkH4gBYOwYsI45cvQVyiIhAMZBgDBaW3w9pBoIIVTRURSARWuHSKRGYDUA2QIAKSICgLuHwNKQgQgUJSiQvkBIUS1MAAQYG0EwaIaeW7JhAIAQIARAAFgARA4hK2z/T1uiDKrsWknBCB4glBrgHu+7KOQ/16hSggMg2bKRUAEFUZzUgAICKqLQ++KOHdO8LiiUFGCDXiamysLJAXmrPCMUk6iSw6KOXhnJrFuUqrNqAAyQ3jPRYEUxqkEnZMFB4bj7Xp8/CebdbuaX2wQmbEDHaNFMQFHkz188wHBjcWhWL1sn5fNrB2fvK6D0ju9xLLrNJvW5Z8eyk3b1wM=
3-plug-18-lb 3//v////3+p8XrfP4CY23rds31eL+rZbx+ONo+bqoUDmie88yz4Yi5MGngcmSY7WsbhAfxKlHKPE3YtRzKM8DMDL0ftuj5SaDUpAN/6aFHyCwdvHNJll6eCROBYBFgRAAyYjDAIQJGBERvK6hxEAAbDQqZCIRuqMakAyEnCcudABqQeBgMzMADdgAPgQyIBMAEuB54VAAOSZmjiKLCEYGNCxjNgIkm2ZIVlxxAAECxaAFaHEkCHGsx1k+OlIJGXbvG3uEoozlghBQTayadmGO+nPBiOgQQzWYYRQCeXwOT/YE0j6CAixxOG3LwSlXmDC8EKgATgDyAkCOya1JK+GYoJKxeO0FjyNOp13lMkAQfXKhBUy7+Vrkb84I2/MQINxQBgRoAUCCghOEZyuj3iWGtw+KAz6qaeSb5lba2/es/QtcZJfA0ZhErCA8K3mtbgYpCRKTWk2gwrcYykMSG1xARlrgXDEX2cfXCdy6odwAIeYCCd1C30pAiuFlx5wejWTA2QAMhQAaQLIvhj4fzgEnNRtgBmsEYGEbKzMqzP/p+UrcwSpaYAGasuwwiGY8Zz0npe/2yU0IEQhNAiAwmUEBjJWQBsIiItP75v4+SbyyKv28aLtOLcaigOtTNa8+KVy3p67z1Z+cXRm8Td2qnzIAzJDed9FhASOqa2ckaUDQsvp/vy9np13uJJ4XECB4QPZUcUjhVXRPDz7gd/F/eHZsX3/
3-plug-19-lb ///v//+/79+jXfts7Tny5duw9yd9Lte+6la7S8WxdJvz5vt8OKNOP546bK9ai8Lq6x3heBz79um+eretf09WyD9nXxykZ9rdI9CM/Xra+RSOlvpaAmtFAgZintMBIAgAQKC+85iBoYAAAgQ63UY8FRwj/IAWRX7EzUSlSP9EIB6RUMp+BkECrOXSxUBCCQAwVxrEnVYSVFcHKpBBRrRBuEGuca3uCjM+LSjDTh0iGzOc7ynjSohwyRZmQBd0Bzdo32GkGvcgA7h/EKvU6fsI0ssEoOnUqetBGTe6DQqaDn31GksopMqVdbIXnaz+vBLXaOBL6Y6F1STvxVSPsy8gbSls5zFo2IlkBcJaOBt7/+IMOoJYyQUkB/ZI6wLtMFde6x5ZXsw91l+DUuZsMKowLrC1yJjE1I7CHGuvJ6hxeGNOYOijevpK+BIUXTkQbKul240pFhw1QQF2dhSMqre+9S46Ue6CHdEaVUhP7klt2Pvf02IYR5ixJn6uuhUqvR6Z783/y/r/CMuryvAKh0wVHUJ0tedBOofgunn9vv+/5eC7vyg/LxKG87u5utj89JeO3A5N7+3/f6/eN2YWX2Wv0o4+ILeMM150TqC42uqYuflknpgLzj/e3ws=
3-plug-20-lb ////+9/nz/m+fbN3q3HPTd/3xev+uvtelFm3Oa++x+XnffXm6Wr3qfI4//3Lq/xm7vfC3fOz9YbR8c9i7Vk8y7/fV17Vr8f/hMxakIMJROP0lIkEkBCrz2rdl8oNZ1TmbXkVXMp8ywFjkgknxu8ROUTabE2YEI4xKQ/1Sdxsv3Ps3wy+BQYVuaNowipq2+4y49qNOMxALANw/0u5SblXJa8qPoG6/aHWsa1Aep3ed1w8dFddWOnXR78lIxqDQLHi3DQwHEbup7iKXHyt3Kn03u57bbvvf2P0pY2FNCihc4u4x2iutM2qx79Yx0O3c5fn0RvgXC4u///q+k7Xh6t1c+FL4suAcvv6YcVW+Ftvzy21H35r0hs/KY3WGJb8u5//9kfmUMaO0ECawFzf7sf9u/r/6+9oe9i5diaqrj8v3765n9n/5/47HcqviPBql144X0BVvebHnpxiq3vfv/6/Lua/v0o7H1ojxa/5+th2te+Pnx/9/7//L/v/
3-plug-21-lb ////3/fP+b7wp7+x7f/tp/638368e1d525pH99XPhefp795n7h/P78/e8v/9l9f5/3bf3fjZjsc3/t37lXhUDOi4of18xwvKn34T5u+leS/DfE2u47+JM86zVL3MemevlKe/dgVZ+Uuu7D33lrWwOj1zBfrjIu54SGl4DSzvFf+kur331prkKX/d/u9sjjdF31npm6+/b9Xbz1S5+t/+dv7z+ffe0oFUq72z6P/6v/f79eZj1KzcTRwvBfONv4Z627LP6zsZcHlvv3D72Hp7/t7/drxbf2+/nl8vmtYdpWkK9F6WxJe/v6ev3mv8xt7QnNd/237f/////3n/Ov/ap3B+tv5vLf+/3f1//t7//13iJ8LmajTeLd9bdSj/x7+fa6v7//9/
