P2
# a frame
128 128
255
0 0 0 0 0 0 0 0 0 0 0 0 0 0 0 0 0 0 0 0 0 0 0 0 0 0 0 0 0 0 0 0 0 0 0 0 0 0 0 0 0 0 0 0 0 0 0 0 0 0 0 0 0 0 0 0 81 72 67 63 62 63 66 72 80 92 107 125 146 168 191 211 0 0 0 0 0 0 0 0 0 0 0 0 0 0 0 0 0 0 0 0 0 0 0 0 0 0 0 0 0 0 0 0 0 0 0 0 0 0 0 0 0 0 0 0 0 0 0 0 0 0 0 0 0 0 0 0
0 0 0 0 0 0 0 0 0 0 0 0 0 0 0 0 0 0 0 0 0 0 0 0 0 0 0 0 0 0 0 0 0 0 0 0 0 0 0 0 0 0 0 0 0 0 0 0 0 0 42 30 26 26 30 36 42 48 52 55 56 55 52 48 42 36 30 26 26 30 42 61 89 123 161 196 221 229 0 0 0 0 0 0 0 0 0 0 0 0 0 0 0 0 0 0 0 0 0 0 0 0 0 0 0 0 0 0 0 0 0 0 0 0 0 0 0 0 0 0 0 0 0 0 0 0 0 0
0 0 0 0 0 0 0 0 0 0 0 0 0 0 0 0 0 0 0 0 0 0 0 0 0 0 0 0 0 0 0 0 0 0 0 0 0 0 0 0 0 0 0 0 0 0 28 26 37 56 79 104 127 148 165 179 189 197 202 205 206 205 202 197 189 179 165 148 127 103 78 55 36 26 29 47 81 126 174 213 229 215 0 0 0 0 0 0 0 0 0 0 0 0 0 0 0 0 0 0 0 0 0 0 0 0 0 0 0 0 0 0 0 0 0 0 0 0 0 0 0 0 0 0 0 0 0 0
0 0 0 0 0 0 0 0 0 0 0 0 0 0 0 0 0 0 0 0 0 0 0 0 0 0 0 0 0 0 0 0 0 0 0 0 0 0 0 0 0 0 0 26 42 72 109 146 179 203 219 228 229 226 220 213 206 199 194 191 189 191 194 199 206 213 221 227 229 227 219 202 176 143 105 68 39 26 35 68 120 176 218 228 198 0 0 0 0 0 0 0 0 0 0 0 0 0 0 0 0 0 0 0 0 0 0 0 0 0 0 0 0 0 0 0 0 0 0 0 0 0 0 0 0 0 0 0
0 0 0 0 0 0 0 0 0 0 0 0 0 0 0 0 0 0 0 0 0 0 0 0 0 0 0 0 0 0 0 0 0 0 0 0 0 0 0 0 28 53 96 143 185 214 228 227 215 194 170 144 121 100 83 70 60 53 49 46 45 46 49 54 61 71 84 102 122 146 172 196 216 228 227 211 179 134 86 45 26 37 80 142 201 229 210 147 0 0 0 0 0 0 0 0 0 0 0 0 0 0 0 0 0 0 0 0 0 0 0 0 0 0 0 0 0 0 0 0 0 0 0 0 0 0 0 0
0 0 0 0 0 0 0 0 0 0 0 0 0 0 0 0 0 0 0 0 0 0 0 0 0 0 0 0 0 0 0 0 0 0 0 0 0 0 47 95 150 197 224 228 212 181 144 107 75 51 35 27 26 29 35 43 50 57 62 65 66 65 62 56 50 42 35 29 26 27 36 53 79 112 150 187 216 229 220 187 135 79 37 27 58 121 189 228 212 145 0 0 0 0 0 0 0 0 0 0 0 0 0 0 0 0 0 0 0 0 0 0 0 0 0 0 0 0 0 0 0 0 0 0 0 0 0 0
0 0 0 0 0 0 0 0 0 0 0 0 0 0 0 0 0 0 0 0 0 0 0 0 0 0 0 0 0 0 0 0 0 0 0 0 70 130 188 223 228 204 163 115 73 42 27 27 39 58 82 107 130 151 168 181 191 199 203 206 207 206 203 198 190 180 166 148 127 103 78 55 36 26 29 48 81 127 175 213 229 215 170 107 50 26 49 114 189 229 205 128 0 0 0 0 0 0 0 0 0 0 0 0 0 0 0 0 0 0 0 0 0 0 0 0 0 0 0 0 0 0 0 0 0 0 0 0
0 0 0 0 0 0 0 0 0 0 0 0 0 0 0 0 0 0 0 0 0 0 0 0 0 0 0 0 0 0 0 0 0 0 85 153 208 229 213 169 114 65 34 26 38 66 102 139 172 198 216 226 229 228 224 217 211 205 200 198 197 198 201 206 212 218 224 229 229 225 213 194 166 132 94 59 33 26 41 78 132 186 223 226 188 122 56 26 51 122 199 229 186 97 0 0 0 0 0 0 0 0 0 0 0 0 0 0 0 0 0 0 0 0 0 0 0 0 0 0 0 0 0 0 0 0 0 0
0 0 0 0 0 0 0 0 0 0 0 0 0 0 0 0 0 0 0 0 0 0 0 0 0 0 0 0 0 0 0 0 89 162 216 228 197 139 79 38 26 42 79 125 169 203 224 229 223 207 186 163 140 120 102 88 77 69 63 60 59 60 64 70 78 90 105 123 144 167 190 211 225 229 220 196 158 111 66 34 27 51 102 165 215 228 193 123 53 26 63 145 216 221 149 57 0 0 0 0 0 0 0 0 0 0 0 0 0 0 0 0 0 0 0 0 0 0 0 0 0 0 0 0 0 0 0 0
0 0 0 0 0 0 0 0 0 0 0 0 0 0 0 0 0 0 0 0 0 0 0 0 0 0 0 0 0 0 81 159 217 227 187 121 61 28 33 69 121 173 211 229 225 204 172 137 103 73 51 37 28 26 26 30 34 38 41 43 44 43 41 37 33 29 26 26 30 39 56 80 110 146 181 211 228 225 200 155 100 51 26 38 87 156 213 228 187 109 41 30 90 180 229 192 95 28 0 0 0 0 0 0 0 0 0 0 0 0 0 0 0 0 0 0 0 0 0 0 0 0 0 0 0 0 0 0
0 0 0 0 0 0 0 0 0 0 0 0 0 0 0 0 0 0 0 0 0 0 0 0 0 0 0 0 0 142 211 228 188 117 54 26 42 91 152 202 227 224 197 156 111 71 43 28 26 34 49 69 89 109 126 141 154 163 169 172 173 172 168 161 151 139 123 105 84 64 45 31 26 31 50 83 125 171 209 229 221 183 124 65 29 35 86 161 219 224 167 82 28 49 135 216 218 133 41 0 0 0 0 0 0 0 0 0 0 0 0 0 0 0 0 0 0 0 0 0 0 0 0 0 0 0 0 0
0 0 0 0 0 0 0 0 0 0 0 0 0 0 0 0 0 0 0 0 0 0 0 0 0 0 0 112 194 229 199 127 57 26 46 103 168 216 229 209 164 112 66 36 26 34 57 87 121 152 179 199 214 223 228 229 229 228 227 225 225 226 227 228 229 229 227 221 211 195 172 144 111 78 48 29 27 44 82 133 185 222 227 195 134 68 28 39 99 178 227 209 131 49 29 94 191 229 164 60 29 0 0 0 0 0 0 0 0 0 0 0 0 0 0 0 0 0 0 0 0 0 0 0 0 0 0 0
0 0 0 0 0 0 0 0 0 0 0 0 0 0 0 0 0 0 0 0 0 0 0 0 0 0 161 223 216 149 70 27 42 101 172 220 227 195 140 83 41 26 36 66 107 149 186 212 226 229 224 213 198 181 166 151 139 130 123 119 118 120 125 132 142 155 170 186 202 216 226 229 223 204 174 134 91 52 29 29 57 109 169 216 228 196 129 60 26 52 127 205 228 174 81 26 63 163 228 188 79 26 0 0 0 0 0 0 0 0 0 0 0 0 0 0 0 0 0 0 0 0 0 0 0 0 0 0
0 0 0 0 0 0 0 0 0 0 0 0 0 0 0 0 0 0 0 0 0 0 0 0 0 198 229 182 97 35 33 87 163 218 227 190 128 68 31 28 55 101 151 193 220 229 222 203 176 146 117 92 71 55 44 36 32 29 27 27 27 27 28 29 33 38 47 60 77 99 126 156 185 211 227 228 212 177 129 78 39 26 47 100 166 217 227 185 110 43 28 81 169 227 204 115 35 43 137 222 203 96 26 0 0 0 0 0 0 0 0 0 0 0 0 0 0 0 0 0 0 0 0 0 0 0 0 0
0 0 0 0 0 0 0 0 0 0 0 0 0 0 0 0 0 0 0 0 0 0 0 146 221 216 141 57 26 63 141 209 229 195 130 65 29 33 71 126 179 216 229 219 191 154 114 79 52 35 27 26 31 39 50 60 70 78 84 87 88 86 82 76 67 57 46 37 29 26 29 40 61 92 130 170 206 227 226 199 150 92 44 26 49 108 178 225 219 159 77 28 49 131 213 222 145 50 32 116 214 212 107 27 79 0 0 0 0 0 0 0 0 0 0 0 0 0 0 0 0 0 0 0 0 0 0 0
0 0 0 0 0 0 0 0 0 0 0 0 0 0 0 0 0 0 0 0 0 0 175 229 193 102 34 37 105 186 228 209 144 73 30 33 76 138 193 225 226 200 157 110 69 40 27 28 40 61 85 109 132 152 169 182 192 199 204 206 207 205 202 197 189 178 164 146 124 100 75 52 34 26 31 53 90 138 186 220 229 205 153 89 39 27 61 131 200 229 196 116 42 31 99 193 229 168 65 27 101 207 217 113 27 79 0 0 0 0 0 0 0 0 0 0 0 0 0 0 0 0 0 0 0 0 0 0
0 0 0 0 0 0 0 0 0 0 0 0 0 0 0 0 0 0 0 0 0 196 228 166 72 26 61 146 216 224 171 93 37 29 70 136 196 227 222 185 133 81 44 26 30 51 82 118 151 180 203 217 226 229 229 226 222 219 216 214 213 214 217 220 224 227 229 229 223 213 195 168 135 98 63 36 26 37 72 124 179 219 228 200 141 74 30 35 89 167 223 218 149 63 26 74 172 229 184 78 26 92 203 219 113 27 85 0 0 0 0 0 0 0 0 0 0 0 0 0 0 0 0 0 0 0 0 0
0 0 0 0 0 0 0 0 0 0 0 0 0 0 0 0 0 0 0 0 210 221 142 51 29 90 180 228 204 129 55 26 54 121 188 226 221 180 121 67 33 26 45 81 125 166 199 220 229 227 218 203 185 167 151 136 124 115 108 105 104 106 110 118 128 141 157 174 192 210 223 229 225 206 174 131 85 47 26 34 70 126 185 224 224 183 114 50 26 59 134 207 228 175 84 27 58 155 227 194 86 26 89 202 217 108 26 96 0 0 0 0 0 0 0 0 0 0 0 0 0 0 0 0 0 0 0 0
0 0 0 0 0 0 0 0 0 0 0 0 0 0 0 0 0 0 0 218 213 122 38 38 117 203 228 177 91 32 35 93 168 220 226 186 123 64 30 29 58 105 155 196 222 229 221 200 173 143 115 90 70 54 43 36 31 28 27 27 26 27 28 29 33 38 47 60 79 103 133 165 196 220 229 221 191 146 94 49 26 37 80 143 201 229 210 150 76 29 40 106 189 229 193 102 31 48 143 224 199 89 26 91 206 213 97 26 113 0 0 0 0 0 0 0 0 0 0 0 0 0 0 0 0 0 0 0
0 0 0 0 0 0 0 0 0 0 0 0 0 0 0 0 0 0 222 205 107 31 49 139 218 219 148 63 26 57 133 203 229 202 138 72 31 30 63 116 171 211 229 223 199 164 125 89 61 40 29 26 28 34 42 51 60 67 72 75 76 74 70 64 56 47 38 30 26 28 38 60 92 132 174 209 228 224 194 144 87 42 26 48 104 172 221 225 178 102 39 30 85 171 227 205 116 36 42 137 223 199 87 26 99 213 204 80 29 137 0 0 0 0 0 0 0 0 0 0 0 0 0 0 0 0 0 0
0 0 0 0 0 0 0 0 0 0 0 0 0 0 0 0 0 223 201 98 28 59 156 225 207 123 44 29 84 167 223 220 166 93 39 27 57 114 174 216 229 215 180 134 90 55 33 26 30 44 63 85 106 126 144 158 169 177 183 186 187 185 181 174 165 152 134 113 88 63 42 28 27 41 73 116 165 206 228 222 185 128 69 31 31 74 142 205 229 199 126 52 26 70 157 223 211 125 39 40 136 224 195 80 27 113 221 189 61 39 165 0 0 0 0 0 0 0 0 0 0 0 0 0 0 0 0 0
0 0 0 0 0 0 0 0 0 0 0 0 0 0 0 0 223 200 94 27 66 167 228 196 104 33 39 111 193 229 201 129 59 26 44 99 164 213 229 212 169 118 71 39 26 31 51 80 112 143 171 192 208 219 225 228 229 229 229 228 228 228 229 229 229 227 221 209 190 164 131 95 61 35 26 36 69 117 171 213 229 212 163 99 45 26 52 116 187 228 212 144 64 26 60 147 220 214 128 39 42 141 226 187 68 31 133 228 167 42 60 195 0 0 0 0 0 0 0 0 0 0 0 0 0 0 0 0
0 0 0 0 0 0 0 0 0 0 0 0 0 0 0 220 202 95 26 69 173 229 187 90 28 50 133 210 227 177 97 37 29 73 142 202 229 216 171 114 64 33 26 42 75 114 153 186 210 224 229 227 220 210 198 187 177 169 163 160 159 161 165 173 183 196 210 222 229 228 215 191 155 112 70 38 26 39 78 133 188 224 226 190 127 64 27 39 96 171 223 219 157 73 26 55 142 219 215 126 37 46 151 229 172 53 41 159 229 135 28 93 220 0 0 0 0 0 0 0 0 0 0 0 0 0 0 0
0 0 0 0 0 0 0 0 0 0 0 0 0 0 215 208 102 27 68 174 229 182 82 26 60 149 220 220 154 73 27 43 105 177 223 224 185 125 68 32 27 49 89 136 179 210 226 229 220 202 180 157 134 114 97 84 73 66 61 58 58 59 63 70 82 99 120 146 173 199 220 229 223 200 161 113 66 34 27 50 99 160 210 229 208 151 82 33 31 81 157 218 224 165 79 27 53 142 220 212 119 33 55 167 229 151 38 59 187 220 98 27 136 229 0 0 0 0 0 0 0 0 0 0 0 0 0 0
0 0 0 0 0 0 0 0 0 0 0 0 0 0 216 113 29 63 170 229 181 79 26 66 160 225 211 136 56 26 61 134 202 229 206 148 83 38 26 48 92 145 190 220 229 221 199 169 136 105 79 58 43 34 28 26 26 26 27 28 28 27 27 26 26 30 39 55 79 111 147 184 213 229 224 197 152 99 52 27 34 74 134 193 227 219 169 98 40 28 70 147 214 226 170 82 27 54 146 223 206 106 28 69 187 224 122 27 88 213 195 60 46 183 0 0 0 0 0 0 0 0 0 0 0 0 0 0
0 0 0 0 0 0 0 0 0 0 0 0 0 224 131 34 54 161 229 185 81 26 69 165 227 205 122 45 28 78 158 218 226 182 114 53 26 39 83 140 190 222 229 213 182 142 103 70 46 31 26 27 34 44 55 66 76 84 89 93 93 91 84 74 61 47 35 27 27 38 61 96 138 181 215 229 219 184 131 75 35 27 55 112 177 222 225 182 111 47 26 64 141 212 226 170 80 27 59 155 226 196 89 26 91 207 210 88 27 128 228 154 32 87 220 0 0 0 0 0 0 0 0 0 0 0 0 0
0 0 0 0 0 0 0 0 0 0 0 0 229 153 44 43 147 227 192 88 26 67 166 228 201 114 39 32 93 175 226 217 158 86 35 28 63 121 180 219 229 212 174 129 85 52 32 26 31 46 66 88 110 130 147 161 172 180 185 188 188 186 179 167 151 129 104 78 52 33 26 33 57 97 145 190 222 228 205 157 98 48 26 43 95 163 215 228 191 120 52 26 61 139 211 226 166 75 26 68 168 229 180 69 29 121 224 183 55 44 173 224 102 27 144 228 0 0 0 0 0 0 0 0 0 0 0 0
0 0 0 0 0 0 0 0 0 0 0 227 179 61 32 126 221 203 99 28 61 161 227 201 111 36 35 103 187 229 206 137 65 27 39 90 155 207 229 217 179 128 80 45 27 28 44 70 100 131 159 182 200 212 221 226 228 229 229 229 229 229 229 226 220 208 190 164 132 96 62 36 26 35 65 111 164 208 229 219 178 118 60 28 35 83 151 210 229 196 125 54 26 60 141 213 224 159 66 26 81 185 229 157 48 42 157 229 142 31 81 212 192 52 56 201 196 0 0 0 0 0 0 0 0 0 0 0
0 0 0 0 0 0 0 0 0 0 0 205 86 26 101 209 216 117 32 52 151 225 204 113 36 37 108 193 229 197 122 52 26 53 116 182 223 226 194 141 87 46 27 30 53 87 125 161 190 211 224 229 228 224 217 209 201 195 190 187 188 192 200 210 220 227 229 223 206 178 141 99 60 33 26 44 84 138 191 224 226 193 134 72 31 31 74 143 205 229 199 127 54 26 63 146 217 220 147 55 29 101 203 221 126 31 69 195 216 94 27 135 229 135 26 117 229 0 0 0 0 0 0 0 0 0 0 0
0 0 0 0 0 0 0 0 0 0 224 121 28 73 189 226 140 41 41 136 221 211 121 39 35 108 195 229 191 111 44 27 67 137 200 229 215 167 107 57 29 29 53 92 136 176 206 224 229 225 213 197 179 160 144 129 118 109 103 100 102 108 120 136 156 178 200 218 229 227 210 178 135 88 48 27 32 64 117 174 217 229 203 147 82 35 29 68 138 203 229 199 126 52 26 69 156 222 213 130 42 37 126 219 204 90 26 111 223 180 49 54 191 211 71 42 186 207 0 0 0 0 0 0 0 0 0 0
0 0 0 0 0 0 0 0 0 229 162 45 46 160 229 168 57 31 115 212 219 134 45 32 103 193 229 189 106 39 29 78 152 212 229 200 142 80 38 26 45 85 133 178 211 227 228 215 193 167 140 114 93 75 61 51 44 39 36 35 36 40 47 58 75 98 126 157 189 214 228 226 204 165 115 67 34 27 50 99 159 209 229 210 156 89 38 28 66 136 203 229 197 121 48 27 79 168 227 202 108 31 53 157 229 173 54 41 162 228 125 26 109 227 155 29 104 228 136 0 0 0 0 0 0 0 0 0
0 0 0 0 0 0 0 0 0 201 77 28 121 222 196 83 26 90 196 226 153 55 28 93 186 229 192 107 38 31 84 162 218 226 186 121 61 28 32 66 117 169 208 227 227 209 180 146 113 83 60 43 33 27 26 26 28 31 33 34 32 30 27 26 28 37 54 80 114 153 190 218 229 219 187 139 85 43 26 41 86 148 202 229 214 162 94 40 27 65 137 205 229 192 112 41 30 92 184 229 184 83 26 79 190 225 129 29 81 208 201 66 41 177 218 80 39 183 208 0 0 0 0 0 0 0 0 0
0 0 0 0 0 0 0 0 226 124 28 79 199 220 118 30 63 172 229 175 71 26 78 175 229 198 112 40 31 86 166 221 223 176 106 49 26 43 89 146 195 224 228 210 177 138 99 67 43 30 26 28 35 46 57 68 78 85 91 92 88 80 68 54 40 30 26 31 49 79 118 162 201 225 227 203 158 102 53 27 35 77 139 197 228 217 165 95 40 27 68 142 209 228 184 100 35 37 111 201 227 159 57 30 116 218 201 78 30 139 229 142 28 98 224 159 30 105 229 128 0 0 0 0 0 0 0 0
0 0 0 0 0 0 0 0 177 52 42 158 229 160 48 39 139 224 199 95 27 60 157 225 207 124 45 29 83 165 222 222 169 97 41 26 54 108 168 212 229 219 186 143 99 62 38 26 27 38 54 74 94 113 130 144 156 164 169 169 165 156 141 123 100 76 52 34 26 31 53 90 136 182 217 229 214 172 116 61 29 32 71 133 194 228 217 165 94 38 28 73 149 214 226 172 85 29 49 135 217 216 125 35 50 161 229 154 37 65 199 208 73 38 175 218 77 42 191 199 0 0 0 0 0 0 0 0
0 0 0 0 0 0 0 218 100 26 106 218 200 83 26 100 207 219 127 37 43 133 217 218 140 54 27 75 160 221 222 168 93 38 28 63 123 183 222 228 204 161 112 69 39 26 29 45 69 96 123 149 170 187 200 209 215 220 222 222 219 215 206 192 173 147 116 84 54 32 26 37 68 114 165 207 229 220 183 126 69 31 30 67 130 192 228 217 163 90 36 30 81 160 221 220 155 68 26 67 163 228 193 87 26 88 204 213 93 27 130 229 145 28 101 226 150 27 120 229 107 0 0 0 0 0 0 0
0 0 0 0 0 0 0 162 40 56 180 226 131 32 60 174 229 164 58 29 104 201 226 161 68 26 64 149 217 224 171 93 37 29 68 133 193 226 223 190 139 88 48 28 28 45 73 107 140 169 193 210 221 227 229 229 227 225 224 224 226 228 229 228 221 207 184 153 116 78 46 28 29 53 96 149 198 226 224 190 134 74 33 29 65 129 193 228 215 158 84 32 34 92 174 226 211 134 50 29 94 192 228 157 51 36 141 228 164 40 63 198 207 68 43 185 210 62 56 208 177 0 0 0 0 0 0 0
0 0 0 0 0 0 214 90 27 122 225 184 63 32 128 222 199 92 26 72 175 229 186 90 28 50 132 209 227 179 100 39 28 69 137 198 228 219 177 122 70 36 26 38 66 104 143 177 203 220 228 229 225 217 208 199 190 183 179 180 185 194 205 216 225 229 225 210 182 145 102 62 34 26 43 83 137 189 224 226 195 138 76 34 29 66 132 196 229 211 149 75 29 41 108 189 229 195 108 35 41 129 217 212 110 28 74 196 216 94 27 135 229 134 26 119 229 126 26 150 222 73 0 0 0 0 0 0
0 0 0 0 0 0 159 38 62 189 222 116 27 77 193 224 137 39 43 139 222 209 119 38 36 110 196 229 191 111 44 27 66 136 199 229 215 169 110 59 30 28 51 88 132 172 203 222 229 226 216 201 184 167 151 137 125 117 112 113 120 131 147 166 187 207 223 229 224 203 168 123 78 42 26 36 73 127 183 221 227 197 140 77 33 29 69 137 201 229 205 138 64 26 51 128 205 228 173 79 26 66 169 229 175 62 32 136 228 160 36 71 208 195 53 58 205 189 41 85 226 137 0 0 0 0 0 0
0 0 0 0 0 217 92 27 125 226 177 56 37 142 227 184 72 27 96 199 226 154 58 27 83 175 228 205 128 53 26 59 129 196 229 215 165 103 52 27 32 63 107 154 193 219 229 226 212 191 167 143 121 101 86 73 64 58 54 55 60 69 82 101 125 153 182 207 225 229 216 185 141 92 50 27 32 67 121 179 220 228 198 139 75 32 31 75 145 207 229 196 123 51 26 67 151 220 218 142 51 30 106 206 219 121 29 74 200 211 81 32 155 227 108 27 151 225 89 39 190 195 38 0 0 0 0 0
0 0 0 0 0 169 42 58 186 222 114 27 83 200 220 122 32 55 160 228 190 90 27 56 147 219 219 151 68 26 49 117 189 228 217 167 102 50 26 36 72 122 170 207 226 228 215 191 162 132 105 81 62 49 39 33 29 27 27 27 28 31 37 48 66 90 121 155 189 216 229 224 198 154 103 56 29 30 63 118 177 220 228 196 136 71 30 34 83 155 215 227 183 105 39 31 89 178 229 197 104 31 52 155 228 180 62 34 146 229 141 29 94 222 168 34 90 225 149 26 134 226 82 0 0 0 0 0
0 0 0 0 224 108 26 113 223 183 59 36 144 228 179 65 29 110 210 219 133 43 34 111 200 228 177 90 31 38 100 177 224 221 173 106 51 26 38 78 131 180 215 229 223 201 170 135 102 74 53 38 30 26 26 28 31 34 36 35 33 29 26 26 31 43 64 94 131 170 205 226 227 206 164 111 61 30 29 61 117 178 220 227 193 130 64 28 38 94 169 222 222 165 84 30 43 119 203 227 163 65 27 95 202 220 116 27 88 214 194 58 47 186 213 71 45 192 200 47 78 224 139 26 0 0 0 0
0 0 0 0 190 56 45 171 227 126 29 77 196 221 122 31 59 168 229 179 76 26 73 169 228 203 120 44 28 79 158 217 226 184 116 55 27 37 79 134 186 219 229 217 188 151 113 79 53 36 27 26 30 37 46 55 63 70 74 74 69 60 49 38 29 26 30 46 74 111 154 194 222 229 211 171 117 64 31 29 61 119 181 222 226 187 121 57 26 46 109 184 227 212 142 62 26 64 154 223 210 118 34 49 154 229 172 51 45 172 225 108 26 133 229 124 26 142 227 92 39 193 190 34 0 0 0 0
0 0 0 0 138 28 89 214 199 73 30 131 226 185 69 28 110 211 217 125 37 40 126 212 223 156 68 26 56 133 204 229 198 131 65 28 34 75 132 186 221 229 213 179 137 96 63 39 28 26 32 44 59 74 89 102 113 122 127 127 121 111 96 78 59 41 29 26 35 59 96 141 185 218 229 215 175 119 65 31 29 64 123 186 225 223 178 109 47 26 57 128 200 229 194 114 41 31 97 190 229 173 70 27 99 208 212 95 26 120 227 160 34 82 218 175 36 90 225 144 26 146 222 66 0 0 0 0
0 0 0 215 85 30 142 229 152 37 60 182 226 135 35 53 163 229 180 74 26 79 177 229 192 103 34 36 102 183 228 213 152 80 33 30 66 125 182 220 229 211 174 129 86 52 32 26 31 44 63 84 105 124 141 154 165 172 177 177 173 164 150 131 108 82 57 37 26 29 49 85 131 178 215 229 216 176 119 64 30 31 69 131 193 227 218 166 94 38 29 74 151 216 225 169 82 28 51 140 219 213 119 33 55 168 229 146 33 73 205 202 64 44 184 212 67 49 200 189 38 96 229 112 35 0 0 0
0 0 0 179 46 57 189 219 101 26 105 217 201 85 26 96 204 221 132 39 40 128 214 221 147 59 26 69 152 217 225 176 102 43 26 55 112 174 217 229 212 173 125 80 47 29 26 37 57 81 107 132 154 172 187 197 205 210 213 214 211 205 195 180 160 134 104 73 46 29 27 43 77 124 174 213 229 216 174 116 60 28 34 76 141 201 229 210 150 77 30 37 96 177 227 211 135 52 28 88 185 229 169 62 30 119 222 189 61 40 167 225 107 27 140 229 111 28 160 219 69 56 214 159 26 0 0 0
0 0 0 133 27 98 219 187 59 38 153 229 161 48 40 144 226 192 85 26 73 174 229 191 99 32 40 113 194 229 201 130 60 26 42 95 159 210 229 216 178 128 80 45 27 28 43 67 97 127 154 177 195 208 217 223 226 228 229 229 229 227 223 215 202 182 155 122 87 55 32 26 39 73 121 173 213 229 214 170 110 55 27 38 87 155 211 229 197 129 59 26 52 125 202 229 184 94 30 48 139 221 208 105 27 75 195 218 100 26 123 228 152 30 96 225 155 28 116 229 110 32 183 197 36 0 0 0
0 0 218 88 30 143 229 146 33 68 193 221 116 28 72 186 227 151 49 33 115 208 223 151 60 26 71 157 221 221 164 87 34 30 73 139 197 227 222 186 135 84 46 27 28 46 74 108 141 170 193 210 221 227 229 229 228 226 225 224 225 227 229 229 226 216 197 171 136 98 62 35 26 38 72 121 174 215 229 211 163 101 48 26 46 102 170 220 225 180 105 42 28 76 159 222 217 143 55 28 92 193 227 150 45 43 158 229 142 30 83 214 189 50 60 204 192 44 77 222 151 26 145 221 62 73 0 0
0 0 191 53 50 183 221 103 26 108 219 196 76 27 111 215 211 109 29 57 157 227 201 109 35 38 110 194 229 197 122 53 26 51 112 178 221 227 198 148 94 51 28 28 46 77 113 149 179 203 218 227 229 228 224 218 213 208 204 203 204 209 215 223 228 229 223 208 182 146 106 66 37 26 38 73 125 179 218 229 205 152 89 40 26 57 120 188 227 215 155 78 29 41 110 193 229 187 94 29 54 153 227 189 75 27 118 224 179 49 52 187 215 80 36 174 217 72 48 201 186 35 106 229 96 45 0 0
0 0 156 32 82 212 197 67 35 147 229 162 46 43 151 228 182 72 26 90 192 228 169 73 26 63 149 218 222 164 85 32 33 82 151 208 229 212 166 110 61 32 26 43 75 113 152 184 208 223 229 228 223 214 204 195 186 179 175 172 173 179 188 200 212 223 229 227 214 189 152 110 68 37 26 39 77 131 185 222 227 196 138 75 32 30 73 143 206 229 197 124 52 26 68 152 221 217 138 48 32 112 211 216 112 27 83 207 206 77 33 154 228 114 26 139 228 105 31 171 211 55 73 225 131 29 0 0
0 0 118 26 117 227 166 42 56 182 225 125 30 68 184 227 148 46 37 126 216 217 133 46 30 95 183 229 203 128 55 26 52 117 184 225 224 187 131 76 38 26 38 68 108 149 184 210 225 229 226 217 204 190 177 164 154 146 141 138 139 144 154 168 184 202 217 228 229 217 192 154 110 67 35 26 43 85 141 194 226 223 183 120 59 27 40 96 168 221 223 169 89 32 38 109 195 229 177 79 26 75 183 228 148 39 55 181 223 109 26 121 228 148 28 106 228 138 26 140 226 82 48 209 163 26 0 0
0 218 85 32 152 229 133 28 84 207 209 92 26 99 209 215 114 30 57 160 228 196 100 30 46 128 208 227 177 95 36 31 79 150 209 229 208 157 98 50 27 31 58 98 141 180 208 225 229 225 213 197 179 162 146 133 122 114 108 106 106 110 119 133 150 171 193 213 226 229 218 192 153 106 62 33 27 49 96 154 205 229 215 166 99 44 26 57 124 195 229 204 131 54 26 71 160 225 207 116 34 48 151 228 178 58 37 153 229 139 29 91 219 176 39 78 218 168 30 109 229 110 33 188 190 32 127 0
0 199 59 47 181 221 101 26 114 223 187 65 32 130 224 195 84 26 82 187 229 170 71 26 68 158 223 216 148 68 27 45 108 179 223 224 186 127 70 34 26 45 83 128 170 203 223 229 225 211 193 172 152 133 116 103 93 85 80 78 79 81 88 100 117 138 162 187 210 225 229 217 189 147 99 56 29 29 59 111 171 216 229 202 142 75 31 33 83 158 218 225 171 87 30 43 123 208 224 151 52 32 119 219 201 82 28 125 227 166 39 67 204 199 56 56 202 191 42 83 225 138 26 164 209 44 100 0
0 175 40 67 203 205 75 32 143 229 162 45 46 158 229 171 60 30 109 208 222 142 50 29 93 184 229 199 120 48 26 64 135 200 229 212 161 100 50 27 33 64 109 155 193 219 229 226 213 193 170 146 125 106 90 78 69 62 58 57 57 59 64 73 87 106 130 157 185 209 226 229 215 183 138 89 47 26 35 73 131 189 225 223 181 114 52 26 51 119 193 229 202 124 47 29 88 183 229 180 76 26 92 203 217 105 26 101 219 188 55 49 186 214 76 40 184 209 58 62 215 162 26 140 221 61 77 0
0 151 30 90 218 186 55 44 168 228 136 32 63 181 228 147 43 40 135 221 209 117 36 39 118 203 228 179 95 35 33 86 160 216 228 196 137 77 36 26 45 85 133 178 210 227 228 217 197 172 146 122 100 83 69 58 51 46 43 41 42 43 47 53 64 79 100 126 156 186 212 227 227 209 173 124 75 38 26 45 93 154 207 229 209 152 82 33 32 83 161 221 221 158 72 26 61 154 225 203 102 27 70 185 225 128 29 80 206 204 72 36 166 224 96 31 164 220 76 47 202 182 31 118 228 78 60 0
0 128 26 113 226 166 40 60 188 222 113 27 83 199 221 124 33 53 157 228 194 95 28 52 140 216 222 159 75 28 43 107 180 225 222 178 115 59 29 31 60 106 155 195 221 229 223 205 180 152 125 101 80 64 53 44 38 35 33 32 32 33 36 40 47 59 76 100 128 160 191 216 229 224 200 158 107 59 30 30 62 119 180 222 225 184 116 51 26 56 129 202 229 186 99 32 42 127 214 217 126 34 53 168 229 147 36 63 193 216 89 29 147 228 115 26 145 226 93 37 188 197 39 100 229 96 47 0
0 107 27 133 229 146 32 76 203 212 94 26 102 212 211 104 27 68 176 229 177 77 26 67 159 224 213 139 59 26 55 126 196 229 213 160 96 46 26 38 76 125 173 208 227 228 214 191 163 133 106 83 65 51 41 35 31 29 27 27 27 28 29 32 37 45 59 78 104 135 168 199 222 229 217 185 138 86 43 26 41 87 150 206 229 208 148 76 30 37 99 179 228 207 126 45 31 103 200 225 146 43 43 152 229 163 44 51 179 223 105 26 131 229 131 26 129 229 109 31 174 208 48 85 228 111 38 0
221 90 31 151 229 129 27 92 214 201 78 28 119 221 199 88 26 83 190 228 162 63 26 81 175 228 203 123 48 27 68 143 207 229 203 144 81 37 26 47 91 142 187 217 229 224 205 178 147 117 91 69 53 41 34 29 27 26 26 26 26 26 26 28 31 36 46 62 84 113 146 181 210 227 227 205 165 112 63 31 29 62 121 184 224 222 175 102 41 28 74 156 220 220 149 60 26 84 185 229 161 53 36 138 227 176 53 43 167 227 119 26 117 228 145 27 115 229 122 27 162 215 58 73 225 125 32 196
214 77 36 165 226 114 26 106 221 190 66 32 133 226 189 75 26 97 201 225 148 52 29 94 187 229 192 109 40 30 80 156 215 228 193 131 69 32 28 56 104 155 197 223 229 219 196 166 134 104 79 59 45 35 29 27 26 26 26 26 26 26 26 26 27 31 39 51 70 96 127 162 196 220 229 218 186 137 83 41 26 45 96 161 214 229 195 127 56 26 56 133 209 227 168 75 26 70 173 229 172 61 31 127 224 186 61 37 156 229 130 26 106 226 155 29 105 228 133 26 152 220 66 64 222 135 29 188
207 67 42 176 222 102 26 118 225 180 57 37 145 228 179 65 29 108 208 220 137 45 32 105 196 229 183 98 35 33 90 167 220 225 184 120 61 28 31 64 114 165 205 226 228 214 188 156 124 94 70 52 39 31 27 26 26 26 27 28 27 27 26 26 26 29 34 44 60 83 113 147 182 211 228 225 201 157 103 54 27 34 76 140 200 229 210 147 72 28 44 115 197 229 182 88 27 61 163 229 180 67 29 118 221 192 68 34 148 229 138 28 99 224 163 31 97 227 141 26 144 223 72 58 219 143 27 182
201 59 48 184 218 94 27 127 227 172 50 42 154 229 171 59 31 116 213 217 128 40 36 114 202 228 176 90 31 37 98 174 223 223 177 112 55 27 34 71 122 172 209 228 227 209 181 148 116 87 64 47 36 29 26 26 26 28 29 29 29 28 27 26 26 27 32 40 55 75 103 136 171 203 224 229 211 172 120 67 32 28 61 122 187 226 219 163 87 32 36 101 187 229 191 97 29 56 157 228 185 72 28 113 219 197 72 32 143 229 143 29 93 222 168 33 92 225 146 26 139 225 76 55 217 148 27 178
196 55 52 189 215 88 28 133 228 167 47 45 159 229 165 54 33 122 216 214 122 38 39 119 206 227 171 85 30 40 103 179 225 221 173 107 51 26 37 75 127 177 212 229 225 206 177 144 111 83 60 44 34 28 26 26 27 29 30 31 30 29 28 26 26 26 30 38 52 71 97 129 164 197 221 229 217 183 132 78 37 26 52 109 176 222 224 174 98 37 32 92 180 229 196 102 30 53 154 228 187 75 27 110 218 199 75 31 140 229 146 30 91 221 170 34 90 225 148 26 137 225 78 53 215 150 26 176
193 52 54 192 213 84 29 137 229 163 45 47 163 229 162 52 34 125 218 212 119 36 40 122 207 226 169 82 29 41 106 181 226 220 170 104 50 26 38 77 129 179 214 229 225 205 175 142 109 81 59 43 33 28 26 26 27 29 30 31 31 30 28 27 26 26 30 38 51 70 96 128 162 194 219 229 220 188 140 85 42 26 46 100 168 219 226 181 104 40 30 88 177 229 197 102 30 53 154 228 187 75 27 110 218 199 75 31 140 229 146 30 91 221 170 34 90 225 148 26 137 225 78 54 216 149 26 177
193 52 55 193 213 84 30 137 229 163 44 47 163 229 162 52 34 126 218 212 119 36 40 122 207 226 169 82 29 41 105 181 226 220 171 105 50 26 38 77 129 178 213 229 225 205 176 142 110 82 60 44 33 28 26 26 27 29 30 31 30 29 28 26 26 26 30 38 52 72 98 129 163 195 219 229 220 190 142 88 43 26 44 97 165 217 227 183 106 40 30 89 178 229 195 100 29 55 157 228 185 72 27 113 219 196 72 32 143 229 143 29 94 222 167 33 93 226 144 26 141 224 75 56 218 145 27 180
194 53 53 191 214 86 29 135 229 165 46 46 161 229 164 53 33 123 217 213 122 37 39 120 206 227 171 85 30 39 103 178 225 221 174 108 52 26 36 74 125 175 211 228 226 207 179 146 114 85 62 46 35 29 26 26 26 28 29 30 29 28 27 26 26 27 32 41 55 75 102 134 167 198 221 229 218 187 139 85 42 26 46 99 167 219 226 180 102 38 32 94 183 229 191 95 28 59 162 229 180 68 29 118 221 192 67 34 149 229 137 27 100 224 161 31 99 227 138 26 147 222 69 61 220 139 28 186
198 56 50 187 216 90 28 130 228 170 49 43 156 229 169 57 32 118 214 216 127 40 36 114 202 228 176 90 32 37 97 173 223 223 179 114 56 27 34 69 119 170 208 227 227 211 184 152 120 91 68 50 38 30 27 26 26 27 27 28 28 27 26 26 26 29 34 44 60 82 109 141 174 203 224 229 215 181 131 79 38 26 50 106 174 222 224 173 95 34 35 101 189 229 184 87 26 65 170 229 173 61 31 127 224 185 61 38 157 229 128 26 109 227 153 28 108 229 129 26 156 218 62 68 224 130 31 193
203 62 46 181 220 97 26 122 226 177 54 39 148 229 176 63 29 110 209 220 136 45 33 106 196 229 184 98 35 33 89 165 219 226 186 122 63 29 30 62 110 161 202 225 229 216 192 161 129 100 75 56 43 34 29 26 26 26 26 26 26 26 26 26 27 31 39 51 68 91 119 151 183 210 227 228 209 172 121 70 34 27 57 117 183 225 220 163 85 30 40 112 197 229 175 77 26 74 179 229 163 53 35 138 227 176 53 43 168 227 117 26 120 229 141 26 119 229 117 28 167 212 53 78 227 118 35 202
210 70 40 172 224 108 26 112 223 186 62 34 137 227 186 72 27 99 202 224 146 52 29 95 187 229 193 109 40 29 79 154 214 228 195 134 72 33 27 53 99 150 193 221 229 221 201 172 141 112 86 65 50 39 32 28 27 26 26 26 26 26 26 28 31 36 46 60 79 103 132 163 193 217 229 224 201 159 108 59 29 31 68 130 193 228 213 151 73 27 48 125 207 226 162 66 26 87 191 227 150 44 42 152 229 163 44 52 181 222 102 27 134 229 127 26 134 229 103 33 180 203 44 92 229 103 43 211
217 81 34 159 227 121 26 99 217 196 73 29 124 222 196 84 26 86 192 228 160 62 26 82 175 228 203 123 48 26 67 140 205 229 205 148 85 39 26 44 85 135 181 214 228 226 210 185 156 127 100 78 61 48 39 33 30 28 27 27 27 27 29 32 37 44 56 72 93 119 148 177 204 223 229 218 189 144 93 48 26 37 81 146 205 229 203 134 60 26 59 142 216 221 146 53 29 102 203 222 133 36 53 168 229 146 35 65 194 214 86 30 151 228 110 27 151 225 87 40 194 190 35 109 229 86 54 220
223 96 29 144 229 137 29 83 208 207 87 26 108 215 208 99 26 72 179 229 175 75 26 68 160 224 213 140 60 26 54 123 193 228 215 165 101 49 26 35 70 118 166 203 225 229 219 199 172 144 118 94 75 60 49 41 36 33 32 31 31 33 35 40 46 56 70 88 111 137 165 193 215 228 227 208 173 125 76 38 26 47 99 164 216 228 189 115 47 27 74 161 224 211 127 42 36 122 215 214 113 29 67 185 225 127 29 81 208 202 69 38 170 222 90 33 170 217 69 53 208 173 28 129 225 69 69 227
228 115 26 125 228 156 35 67 195 218 105 26 89 204 218 118 31 57 161 228 192 93 28 53 141 216 222 159 76 28 42 104 177 223 224 183 121 64 30 29 55 98 146 188 216 229 226 212 190 164 138 114 94 77 64 54 48 43 41 40 40 42 46 52 61 73 89 109 132 158 184 208 224 229 220 193 153 104 58 30 29 62 120 184 225 221 170 94 35 33 94 181 229 197 105 32 48 144 224 200 92 26 87 202 217 104 26 103 220 185 52 52 190 211 70 44 190 203 52 70 220 152 26 152 216 51 90 229
229 136 27 103 223 176 47 51 177 226 127 30 70 188 226 141 40 42 139 222 207 114 35 40 118 203 228 180 97 36 32 82 156 213 229 200 144 83 40 26 40 77 123 168 203 224 229 223 207 185 161 138 117 98 84 73 64 59 55 54 55 58 63 70 81 94 112 132 156 180 202 220 229 225 207 173 128 81 43 26 39 83 145 202 229 209 147 72 27 45 118 200 229 176 81 26 66 168 229 180 69 28 111 217 202 81 28 128 228 163 37 71 208 194 51 61 208 184 37 93 228 126 28 176 200 37 115 226
225 160 33 80 212 196 64 37 154 229 152 39 51 166 229 165 56 31 114 210 220 140 49 30 94 184 229 200 122 49 26 61 131 197 229 216 168 108 56 28 30 56 98 143 183 212 227 229 220 204 184 163 143 124 109 96 87 80 76 75 76 79 85 94 106 121 139 159 180 201 218 228 228 215 187 148 102 59 31 28 56 109 171 218 227 190 119 51 26 64 146 217 221 151 59 27 90 192 228 154 49 37 139 227 180 58 38 156 229 135 28 96 222 170 35 85 222 158 28 121 229 98 39 199 177 27 144 215
0 185 47 58 194 214 88 28 127 226 177 56 36 139 226 189 78 26 87 191 228 167 69 26 69 158 223 217 150 70 27 42 103 173 221 226 193 136 79 39 26 39 72 114 157 192 216 228 228 220 206 189 171 153 138 125 115 108 104 102 103 107 113 123 135 150 167 185 203 218 228 229 218 196 161 118 74 40 26 39 80 139 196 228 217 164 90 35 32 90 175 227 205 120 39 36 120 212 217 123 33 55 169 229 151 39 57 184 222 104 26 127 229 140 26 115 229 127 26 152 221 69 59 218 147 26 174 0
0 207 68 39 168 226 117 26 97 215 201 81 27 109 214 210 107 28 61 164 228 193 97 30 47 128 207 227 179 98 37 29 74 144 204 229 213 166 108 58 30 28 48 84 126 165 197 218 228 229 222 211 197 182 169 157 147 140 135 134 135 139 145 155 166 180 195 209 221 228 229 220 199 168 129 86 49 28 30 59 111 170 216 228 197 131 62 26 49 123 201 229 180 88 28 56 153 226 197 91 26 83 197 221 117 27 85 209 204 73 35 161 226 106 28 149 226 94 35 184 202 45 88 228 113 36 202 0
0 223 98 28 136 229 150 34 68 193 220 113 27 77 192 225 140 41 40 132 218 215 130 45 31 95 182 229 205 132 58 26 48 110 178 222 227 195 142 87 45 26 31 56 92 131 168 197 217 227 229 226 218 208 198 188 180 173 169 168 169 172 178 186 196 207 217 225 229 228 218 199 170 134 94 57 32 26 46 89 146 200 228 217 167 96 39 29 77 158 221 218 146 58 27 86 186 229 166 60 30 118 219 201 82 27 120 225 175 46 56 193 211 72 41 183 210 62 57 210 172 29 124 227 77 59 222 0
0 229 133 27 101 221 183 54 43 162 229 149 39 50 161 229 174 66 27 96 196 228 166 71 26 63 149 217 223 167 89 34 31 75 143 201 229 218 177 123 72 38 26 35 60 95 132 166 193 212 224 229 229 225 220 213 208 203 200 199 200 203 207 213 219 225 229 229 225 214 195 167 133 96 61 35 26 39 75 127 182 221 227 193 129 62 26 45 113 192 229 194 108 35 40 124 213 218 128 36 49 157 229 169 51 41 159 229 137 29 89 217 182 44 68 212 181 37 91 227 134 26 163 211 47 93 229 0
0 223 171 39 66 200 211 85 28 124 225 184 65 31 123 220 205 101 28 62 162 228 198 107 34 38 110 193 229 200 127 57 26 46 103 169 216 229 207 162 109 63 34 26 36 60 92 126 158 184 204 218 225 229 229 228 226 224 222 222 222 223 226 228 229 229 226 218 205 186 159 127 93 60 36 26 35 65 113 167 212 229 210 157 89 36 29 76 155 218 222 158 69 26 68 165 228 192 87 26 81 193 224 128 30 71 196 216 95 27 130 229 142 27 107 228 141 26 133 228 92 41 199 179 29 135 220 0
0 200 204 67 39 165 227 125 27 84 205 213 102 26 82 195 225 142 44 36 121 211 222 149 59 26 71 155 219 223 169 93 37 28 65 128 188 224 226 198 151 101 59 33 26 35 56 85 115 144 170 190 205 216 222 226 228 229 229 229 229 229 228 226 223 216 206 191 171 145 116 85 56 34 26 34 61 105 157 203 228 220 177 113 52 26 50 118 194 229 197 114 39 34 109 202 226 152 51 33 124 220 200 84 26 112 222 187 57 44 174 223 97 29 152 226 96 33 176 210 54 72 224 136 28 179 193 0
0 0 225 107 26 122 227 169 45 49 170 229 146 39 48 156 229 184 77 26 78 178 229 189 98 32 40 111 191 229 205 137 66 28 37 84 147 200 228 223 192 146 98 59 34 26 32 49 72 99 125 148 168 184 196 205 211 215 217 218 217 215 211 206 197 185 169 149 125 99 72 48 31 26 35 61 103 152 197 226 225 191 133 69 30 35 88 165 221 220 157 70 26 63 156 225 203 104 29 61 171 229 160 47 43 160 229 142 31 79 210 195 56 52 195 203 55 61 212 173 30 118 229 88 48 213 0 0
0 0 228 154 33 77 206 206 81 28 124 224 189 72 28 109 211 216 122 36 43 133 216 219 145 58 26 67 148 215 227 182 110 49 26 47 99 160 208 229 221 190 146 101 63 38 26 28 39 57 78 100 121 139 154 166 175 181 184 186 185 181 175 166 154 139 121 100 78 57 39 27 27 39 66 106 152 195 224 227 200 147 84 37 28 66 137 205 229 189 107 37 35 108 199 227 161 60 28 106 209 215 110 27 81 202 213 92 27 128 229 151 30 93 223 161 30 107 229 123 28 168 209 48 89 229 0 0
0 0 208 197 61 41 167 227 129 29 76 197 220 119 30 63 174 229 171 68 26 84 181 229 191 102 35 35 98 179 226 217 160 89 38 27 56 109 167 211 229 221 192 152 109 72 45 30 26 30 41 56 72 88 103 115 125 132 136 137 136 132 125 115 103 88 72 56 41 30 26 31 47 76 114 157 197 224 228 204 155 95 44 26 51 114 186 228 211 141 60 26 68 160 226 204 109 31 54 159 229 177 62 32 133 227 174 49 49 179 221 97 28 147 228 108 29 160 220 72 52 210 167 27 143 219 0 0
0 0 167 225 108 26 115 224 179 55 39 151 229 170 57 32 122 217 211 117 34 44 131 213 222 155 69 26 53 127 200 229 204 142 75 32 29 61 115 170 211 229 223 199 163 124 87 58 39 28 26 29 36 46 56 65 73 79 83 84 83 79 73 65 55 45 36 29 26 29 40 61 91 128 168 203 226 227 204 158 100 49 26 43 97 169 221 223 169 86 30 43 120 206 226 157 59 28 101 205 220 123 31 65 185 224 119 26 95 218 187 51 55 197 203 58 57 206 183 35 100 229 112 34 194 180 0 0
0 0 0 227 163 38 64 194 218 103 26 96 209 212 105 27 70 179 229 171 70 26 77 172 228 203 121 46 28 74 151 213 228 193 129 66 30 30 63 114 167 207 227 227 208 178 143 109 79 56 40 30 26 26 28 32 35 39 41 41 41 39 35 32 28 26 26 31 41 58 82 113 148 183 212 228 225 200 155 100 51 26 38 87 155 213 228 188 111 42 29 87 177 229 195 99 29 57 160 229 181 68 29 119 222 190 65 35 153 229 131 26 107 226 153 28 109 229 127 27 159 216 58 73 226 0 0 0
0 0 0 198 209 79 31 141 229 160 43 48 163 229 163 53 33 122 216 215 125 39 37 114 202 228 178 92 33 35 93 169 221 225 185 121 63 29 30 60 108 158 199 223 229 219 196 168 137 108 83 63 49 39 32 28 27 26 26 26 26 26 27 29 32 39 50 65 86 111 141 172 201 222 229 220 191 147 95 49 26 37 81 147 206 229 201 131 57 26 62 147 219 218 139 48 32 111 209 218 122 31 61 179 227 133 30 77 205 205 72 37 168 223 92 33 170 217 68 53 209 171 28 132 224 0 0 0
0 0 0 144 229 138 29 82 206 209 91 26 103 212 211 106 28 65 171 229 183 84 26 59 149 220 219 154 71 27 44 108 180 224 223 181 119 63 30 28 54 97 144 186 215 228 227 214 194 169 144 121 101 84 71 61 54 49 47 46 47 50 54 62 72 85 103 124 148 173 197 217 228 227 210 177 133 84 44 26 38 81 144 202 229 209 146 71 27 46 121 202 228 173 77 26 71 174 229 173 63 30 120 221 194 72 31 139 229 151 32 82 216 182 42 74 217 169 30 110 229 107 35 192 184 0 0 0
0 0 0 0 213 196 64 37 153 229 154 41 49 162 229 169 59 30 108 206 223 147 54 28 85 176 228 207 133 57 26 52 118 186 226 222 182 123 68 33 26 45 81 124 166 199 220 229 227 217 201 183 165 148 133 121 111 104 100 99 101 105 112 122 135 150 168 186 204 219 228 228 217 193 157 113 70 37 26 42 86 146 202 229 212 155 81 31 37 101 185 229 197 107 33 44 134 220 209 108 28 68 184 226 133 31 72 199 212 85 30 149 229 117 26 139 228 103 32 176 208 50 81 227 0 0 0 0
0 0 0 0 161 228 126 27 88 209 208 92 26 97 207 217 120 33 51 150 225 204 113 36 37 110 195 229 195 118 49 26 57 122 188 225 224 187 132 78 40 26 35 62 99 139 174 201 219 228 229 224 216 206 195 186 177 171 168 167 168 172 179 187 197 207 218 226 229 227 216 196 166 129 89 53 30 28 51 97 154 205 229 213 158 86 34 32 87 169 225 212 133 48 30 100 197 226 151 49 36 135 225 187 67 32 139 229 156 35 72 207 196 55 55 201 194 45 77 222 149 26 150 218 0 0 0 0
0 0 0 0 92 217 191 61 37 152 229 160 46 42 148 228 186 78 26 82 183 229 181 86 28 50 130 207 228 185 108 44 26 58 121 184 223 226 196 147 94 52 29 27 43 71 105 139 169 194 211 222 228 229 228 226 223 220 219 218 219 221 224 226 229 229 227 220 208 189 163 131 96 62 37 26 34 65 113 167 212 229 210 155 87 35 30 79 158 220 221 154 65 26 73 171 229 186 80 26 89 200 220 118 28 80 203 211 85 29 143 229 129 26 121 229 127 26 148 224 77 51 210 164 0 0 0 0
0 0 0 0 0 164 228 128 28 81 203 215 106 26 78 190 227 149 48 33 114 206 225 157 66 26 63 145 214 226 179 104 44 26 55 114 176 219 229 208 166 117 72 41 26 29 45 69 97 125 151 173 190 203 213 219 223 225 226 226 226 224 222 218 211 201 187 168 145 118 89 62 39 27 29 49 86 135 184 220 228 203 147 82 34 30 76 152 216 225 168 80 27 55 146 222 209 114 32 55 163 229 167 52 40 153 229 148 33 74 207 199 59 49 192 205 57 59 211 174 30 117 229 0 0 0 0 0
0 0 0 0 0 90 215 197 69 32 136 227 179 62 31 120 217 211 113 32 49 142 220 216 138 53 26 72 154 217 225 178 105 46 26 49 102 163 209 229 220 189 145 100 63 38 26 28 39 56 77 98 118 136 151 163 171 177 181 181 180 176 170 160 148 132 114 93 71 51 35 26 29 45 75 116 162 203 227 224 190 134 73 31 32 78 151 214 227 176 91 31 43 125 210 222 143 47 35 125 220 203 91 26 101 215 200 72 33 151 229 127 26 117 229 136 26 132 228 97 37 191 190 0 0 0 0 0
0 0 0 0 0 0 153 229 144 34 63 185 226 135 36 51 158 228 187 84 26 67 163 226 206 123 46 28 78 158 218 226 181 112 52 26 40 85 143 193 223 228 211 177 137 98 65 42 29 26 29 38 49 62 74 85 93 100 103 105 103 98 91 82 71 59 46 35 27 26 32 48 75 111 152 192 220 229 213 172 115 59 28 36 85 156 215 227 179 98 34 37 109 198 228 166 66 26 93 199 223 131 34 59 179 226 126 28 89 215 191 54 52 193 206 60 54 204 186 36 98 229 0 0 0 0 0 0
0 0 0 0 0 0 75 203 211 91 26 107 216 206 95 26 79 187 228 163 63 26 84 179 229 198 114 42 29 79 157 216 227 189 125 63 29 31 65 117 169 208 228 226 207 178 143 109 79 56 40 30 26 26 28 31 34 37 39 40 39 36 33 30 27 26 27 33 44 63 88 120 156 190 217 229 222 193 145 90 45 26 44 97 166 219 225 178 98 36 34 100 189 229 183 85 26 69 175 229 166 55 35 137 227 175 51 45 171 225 111 26 128 229 132 26 131 229 104 32 180 202 0 0 0 0 0 0
0 0 0 0 0 0 0 129 227 172 51 40 150 229 176 64 29 107 207 222 141 49 30 97 188 229 193 111 41 29 75 150 211 229 201 143 81 38 26 45 86 136 181 213 228 227 213 189 162 134 108 86 68 55 45 39 34 32 31 30 31 32 35 40 48 59 73 93 116 143 172 199 219 229 224 201 161 112 64 32 28 59 116 181 224 222 171 94 35 34 96 183 229 193 99 30 53 152 227 192 82 26 99 211 209 90 26 119 226 169 40 66 205 197 53 59 207 185 37 94 228 0 0 0 0 0 0 0
0 0 0 0 0 0 0 52 178 226 128 30 68 185 227 146 44 39 131 219 213 125 41 34 106 193 229 192 113 44 27 67 137 201 229 214 165 105 55 28 30 56 96 140 180 209 226 229 223 209 191 171 152 135 120 108 99 93 89 88 90 94 102 112 125 141 159 178 198 215 226 229 220 198 163 120 75 40 26 39 81 141 198 228 215 158 84 32 36 98 182 229 198 109 34 43 134 219 209 108 28 69 185 226 131 30 74 201 211 82 31 152 228 113 26 143 227 98 34 181 204 0 0 0 0 0 0 0
0 0 0 0 0 0 0 0 91 211 206 89 26 99 208 217 119 32 51 150 225 204 114 36 37 109 194 229 196 120 50 26 55 119 184 224 225 191 137 83 43 26 32 57 93 132 167 196 216 226 229 227 220 211 202 193 186 181 177 177 178 182 188 196 205 215 223 228 229 223 209 185 152 114 75 43 26 32 62 113 170 215 229 201 140 70 28 40 105 186 229 199 113 37 38 121 212 219 129 36 49 157 229 167 49 43 163 228 132 27 95 221 175 39 77 217 171 32 103 229 0 0 0 0 0 0 0 0
0 0 0 0 0 0 0 0 30 133 227 178 60 33 128 222 202 98 27 63 163 228 199 108 35 37 107 190 229 203 133 62 26 42 95 161 211 229 214 173 122 74 41 26 30 49 77 109 140 168 190 206 218 224 228 229 229 229 229 228 229 229 229 229 227 222 214 200 181 156 127 94 63 38 26 31 56 99 152 200 227 222 180 115 54 26 50 118 194 229 196 111 38 36 114 205 224 145 46 37 133 224 193 75 28 124 226 175 48 53 187 216 82 35 169 220 79 42 193 196 0 0 0 0 0 0 0 0
0 0 0 0 0 0 0 0 0 49 169 229 148 41 46 152 228 188 83 26 72 171 229 197 108 36 35 99 181 227 213 152 79 32 30 69 129 186 222 228 206 166 120 77 46 29 26 35 53 75 98 121 141 158 172 182 190 195 198 198 197 193 187 179 167 152 133 111 88 64 44 30 26 36 61 99 146 191 222 228 202 149 86 38 28 66 137 206 229 188 104 36 37 112 202 226 155 55 30 114 214 210 100 26 91 210 206 80 30 142 229 135 27 110 228 143 26 126 229 0 0 0 0 0 0 0 0 0
0 0 0 0 0 0 0 0 0 29 75 195 221 122 31 60 169 229 177 73 26 76 173 229 199 113 40 31 86 167 222 223 174 104 47 26 44 92 150 198 225 227 207 172 132 93 61 40 28 26 30 40 51 64 76 87 96 102 105 106 104 99 92 83 71 59 46 35 27 26 33 49 77 113 154 193 221 229 211 168 111 56 27 38 89 161 218 225 174 92 32 40 116 203 226 159 60 28 101 205 220 122 30 67 188 223 116 26 99 220 181 46 61 202 197 51 64 212 174 0 0 0 0 0 0 0 0 0
0 0 0 0 0 0 0 0 0 0 26 101 212 210 102 27 72 181 229 170 69 26 76 171 228 204 124 48 27 70 146 210 229 198 137 73 33 28 56 104 156 199 224 229 216 190 157 124 93 68 49 37 29 26 26 27 29 30 32 32 31 30 28 26 26 27 32 42 58 80 109 141 175 205 225 228 211 174 122 70 33 28 60 121 188 227 216 154 75 27 47 126 208 225 158 62 27 94 197 225 139 38 50 166 229 147 35 66 197 212 81 33 159 226 100 30 163 220 0 0 0 0 0 0 0 0 0 0
0 0 0 0 0 0 0 0 0 0 0 30 124 222 198 87 26 81 187 229 168 70 26 71 163 225 213 140 61 26 51 119 189 227 219 173 111 57 28 30 59 102 150 190 217 229 226 213 192 168 143 121 101 84 72 62 55 51 49 48 50 53 58 66 77 92 110 132 156 181 204 222 229 224 202 166 120 72 37 26 46 96 159 212 229 197 128 56 26 60 142 215 222 152 59 27 92 194 227 149 45 41 147 229 171 50 44 168 227 120 26 113 227 152 29 105 228 0 0 0 0 0 0 0 0 0 0 0
0 0 0 0 0 0 0 0 0 0 0 53 38 142 227 188 78 26 85 189 229 171 75 26 62 150 219 222 162 82 31 35 87 157 212 229 207 157 99 52 28 29 52 88 129 167 198 218 228 229 223 213 200 187 175 164 155 149 146 145 147 152 159 169 181 194 207 219 227 229 223 207 181 144 103 63 35 26 43 85 142 197 228 218 167 95 38 29 80 162 223 215 139 52 28 95 194 227 154 50 35 133 225 188 67 32 140 229 154 34 75 210 193 52 59 205 190 0 0 0 0 0 0 0 0 0 0 0
0 0 0 0 0 0 0 0 0 0 0 0 42 46 154 229 182 74 26 85 186 229 179 85 28 50 130 207 228 186 110 46 26 56 117 181 221 227 201 153 101 58 32 26 38 63 95 128 159 184 204 217 225 229 229 229 227 226 225 225 225 227 228 229 229 227 221 210 193 170 141 108 75 46 28 28 47 87 139 190 224 226 190 127 62 27 43 108 186 229 203 121 43 32 104 199 226 153 52 33 125 221 199 81 27 117 224 181 52 49 182 218 87 33 165 222 0 0 0 0 0 0 0 0 0 0 0 0
0 0 0 0 0 0 0 0 0 0 0 0 0 36 52 161 229 181 75 26 79 178 229 191 101 33 38 106 187 228 210 146 74 31 32 73 134 190 224 227 204 163 116 74 44 28 26 36 54 77 100 123 143 159 173 183 190 195 198 198 197 193 187 178 166 150 131 110 86 63 42 29 26 37 63 103 150 194 224 227 199 145 82 35 29 70 143 209 228 182 98 33 40 119 207 224 147 49 33 123 219 204 91 26 101 215 199 71 34 153 229 124 26 121 229 0 0 0 0 0 0 0 0 0 0 0 0 0
0 0 0 0 0 0 0 0 0 0 0 0 0 0 33 54 162 229 184 81 26 69 165 227 205 123 46 28 77 157 217 226 184 116 55 26 38 81 137 188 221 229 215 184 145 106 73 48 32 26 27 33 42 53 63 73 81 86 89 90 88 83 76 67 57 46 36 29 26 29 41 63 95 133 173 208 227 225 197 148 90 43 26 50 111 181 226 216 153 71 26 55 140 217 218 135 44 36 126 219 206 97 26 90 207 210 89 27 127 228 156 33 84 219 0 0 0 0 0 0 0 0 0 0 0 0 0 0
0 0 0 0 0 0 0 0 0 0 0 0 0 0 125 33 53 158 228 192 92 27 56 146 219 219 150 67 26 50 118 191 228 216 164 99 47 26 38 76 127 175 210 228 227 211 185 155 124 96 73 55 43 34 29 27 26 26 26 26 26 26 26 28 32 39 50 66 88 114 145 176 204 224 229 217 185 138 86 43 26 43 93 160 214 228 190 115 46 27 78 166 226 206 117 36 42 135 221 204 96 26 85 201 217 103 26 106 222 180 47 58 197 204 0 0 0 0 0 0 0 0 0 0 0 0 0 0
0 0 0 0 0 0 0 0 0 0 0 0 0 0 0 127 35 49 149 225 203 109 33 41 121 204 228 181 100 37 30 77 148 208 229 208 156 96 49 27 32 61 103 147 185 213 227 229 221 206 188 168 149 132 118 106 98 92 89 89 91 95 103 114 127 143 162 182 201 217 227 229 218 194 157 113 69 36 26 44 90 151 205 229 209 147 74 28 42 111 193 229 187 94 29 53 150 225 198 91 26 85 199 219 112 26 92 214 197 64 41 173 221 0 0 0 0 0 0 0 0 0 0 0 0 0 0 0
0 0 0 0 0 0 0 0 0 0 0 0 0 0 0 0 134 39 42 134 218 215 131 46 30 90 177 227 210 141 66 27 41 96 164 214 229 208 161 107 60 32 26 40 68 104 140 172 198 215 225 229 229 225 220 214 209 206 203 203 205 208 213 218 223 228 229 227 219 203 180 149 113 76 45 27 29 54 99 155 204 229 216 165 96 40 28 72 151 217 223 158 69 26 71 169 229 186 80 26 90 201 219 115 27 84 207 207 79 32 151 229 0 0 0 0 0 0 0 0 0 0 0 0 0 0 0 0
0 0 0 0 0 0 0 0 0 0 0 0 0 0 0 0 0 147 48 33 113 206 225 159 69 26 59 140 211 228 185 112 49 26 49 104 166 213 229 216 179 131 85 50 30 26 35 55 79 105 131 153 172 186 198 205 211 214 216 216 215 212 207 200 190 176 159 137 112 86 60 39 27 28 45 78 124 173 212 229 215 169 105 48 26 52 119 193 229 201 121 44 30 97 191 229 169 66 27 101 207 217 112 27 81 203 212 90 28 133 229 0 0 0 0 0 0 0 0 0 0 0 0 0 0 0 0 0
0 0 0 0 0 0 0 0 0 0 0 0 0 0 0 0 0 0 164 62 27 88 184 229 189 102 35 35 96 176 225 219 166 96 42 26 49 99 156 202 227 226 204 168 128 90 59 38 28 26 31 40 52 65 77 87 95 101 104 104 102 97 89 80 68 56 43 33 26 26 35 54 83 120 162 199 224 228 205 159 101 49 26 44 100 172 223 221 162 79 28 48 131 213 221 144 49 33 118 215 211 104 26 83 202 214 96 26 120 227 0 0 0 0 0 0 0 0 0 0 0 0 0 0 0 0 0 0
0 0 0 0 0 0 0 0 0 0 0 0 0 0 0 0 0 0 0 185 84 26 61 153 222 216 144 62 26 54 125 195 229 213 159 94 44 26 41 81 131 179 213 228 226 209 182 152 121 94 71 54 41 34 29 27 26 26 26 26 26 26 26 28 32 39 50 67 88 115 145 177 205 224 229 216 183 135 83 42 26 44 96 163 216 227 187 111 43 28 82 170 227 203 112 34 45 141 224 200 91 26 91 206 213 96 26 114 224 0 0 0 0 0 0 0 0 0 0 0 0 0 0 0 0 0 0 0
0 0 0 0 0 0 0 0 0 0 0 0 0 0 0 0 0 0 0 0 206 115 36 38 114 199 229 187 107 41 28 70 140 202 229 213 165 105 55 28 29 54 93 137 177 207 224 229 225 213 197 179 161 144 130 119 110 104 101 101 103 108 116 127 141 157 175 193 210 223 229 226 210 181 142 97 57 30 28 54 106 167 215 229 197 130 60 26 53 129 206 227 171 77 26 67 168 229 182 73 27 104 212 208 92 26 113 223 0 0 0 0 0 0 0 0 0 0 0 0 0 0 0 0 0 0 0 0
0 0 0 0 0 0 0 0 0 0 0 0 0 0 0 0 0 0 0 0 0 223 152 60 26 72 158 221 221 162 85 33 31 76 142 200 228 220 182 130 79 43 26 30 50 81 115 149 177 200 215 224 229 229 228 225 222 220 219 218 220 222 224 227 229 229 226 217 203 181 153 120 85 53 31 26 42 78 130 183 221 228 196 135 68 28 40 102 181 228 206 126 45 31 101 197 227 156 53 33 123 220 199 82 27 118 224 0 0 0 0 0 0 0 0 0 0 0 0 0 0 0 0 0 0 0 0 0
0 0 0 0 0 0 0 0 0 0 0 0 0 0 0 0 0 0 0 0 0 0 229 190 100 33 38 105 186 228 210 147 76 31 31 71 130 187 222 228 207 168 122 79 48 30 26 33 49 70 92 114 133 150 164 174 182 186 189 189 187 183 176 166 153 136 117 95 73 52 35 26 29 46 77 120 167 207 228 221 184 125 65 28 36 89 164 220 222 162 77 27 55 143 220 213 122 36 46 149 227 184 67 30 128 226 0 0 0 0 0 0 0 0 0 0 0 0 0 0 0 0 0 0 0 0 0 0
0 0 0 0 0 0 0 0 0 0 0 0 0 0 0 0 0 0 0 0 0 0 0 217 220 150 65 26 54 128 199 229 206 146 79 35 27 55 105 159 203 226 227 209 178 141 105 74 51 36 28 26 28 33 39 45 50 54 56 56 55 51 46 40 33 28 26 27 34 49 72 103 139 176 208 227 226 202 157 101 51 26 39 90 159 215 227 182 103 37 33 98 188 229 182 84 26 71 178 229 162 51 38 145 229 0 0 0 0 0 0 0 0 0 0 0 0 0 0 0 0 0 0 0 0 0 0 0
0 0 0 0 0 0 0 0 0 0 0 0 0 0 0 0 0 0 0 0 0 0 0 0 0 229 199 120 47 26 65 137 202 229 210 158 96 47 26 36 69 115 162 199 222 229 223 207 185 160 135 113 94 78 67 58 52 48 46 46 48 51 57 65 77 92 111 133 158 183 206 223 229 222 199 161 114 67 34 27 51 104 168 217 227 189 116 48 26 70 155 221 216 137 48 31 108 206 221 131 36 52 166 0 0 0 0 0 0 0 0 0 0 0 0 0 0 0 0 0 0 0 0 0 0 0 0 0
0 0 0 0 0 0 0 0 0 0 0 0 0 0 0 0 0 0 0 0 0 0 0 0 0 0 207 228 182 103 40 28 66 133 195 228 221 181 126 74 38 26 35 62 99 137 172 199 217 227 229 227 220 212 203 195 188 184 181 181 183 188 194 202 211 219 226 229 227 218 200 172 137 98 62 35 26 40 79 133 188 224 224 184 116 52 26 57 132 207 228 175 84 27 57 153 226 199 95 26 76 190 0 0 0 0 0 0 0 0 0 0 0 0 0 0 0 0 0 0 0 0 0 0 0 0 0 0
0 0 0 0 0 0 0 0 0 0 0 0 0 0 0 0 0 0 0 0 0 0 0 0 0 0 0 154 218 224 174 99 41 26 57 115 176 218 229 210 170 122 77 45 28 27 39 60 85 112 137 159 177 191 201 208 213 216 218 218 216 214 209 202 192 178 160 138 113 86 60 39 27 28 46 80 126 175 214 229 213 165 101 46 26 55 124 197 229 196 114 40 33 104 197 228 161 59 29 110 213 0 0 0 0 0 0 0 0 0 0 0 0 0 0 0 0 0 0 0 0 0 0 0 0 0 0 0
0 0 0 0 0 0 0 0 0 0 0 0 0 0 0 0 0 0 0 0 0 0 0 0 0 0 0 0 0 165 221 224 178 109 51 26 40 85 141 191 222 229 214 183 145 106 73 48 33 26 26 32 40 50 60 69 76 81 84 84 81 76 69 61 51 41 32 27 26 33 48 74 108 147 186 216 229 219 185 131 75 34 28 64 130 197 229 204 132 54 26 72 163 226 204 110 32 50 152 0 0 0 0 0 0 0 0 0 0 0 0 0 0 0 0 0 0 0 0 0 0 0 0 0 0 0 0 0
0 0 0 0 0 0 0 0 0 0 0 0 0 0 0 0 0 0 0 0 0 0 0 0 0 0 0 0 0 0 88 163 217 227 193 133 73 34 27 49 91 140 183 214 228 227 213 190 164 137 112 90 73 60 50 43 39 36 35 35 36 39 43 50 60 73 90 112 137 165 191 214 227 228 212 179 133 84 43 26 40 86 150 207 229 202 134 61 26 56 137 213 223 154 60 27 92 194 0 0 0 0 0 0 0 0 0 0 0 0 0 0 0 0 0 0 0 0 0 0 0 0 0 0 0 0 0 0
0 0 0 0 0 0 0 0 0 0 0 0 0 0 0 0 0 0 0 0 0 0 0 0 0 0 0 0 0 0 0 0 79 147 205 229 214 169 113 63 33 26 42 73 111 150 183 207 222 229 228 223 214 205 195 186 179 174 172 172 174 179 186 195 205 215 223 229 229 222 206 180 146 107 68 38 26 36 72 125 182 222 226 190 123 56 26 52 126 202 229 181 90 28 53 147 0 0 0 0 0 0 0 0 0 0 0 0 0 0 0 0 0 0 0 0 0 0 0 0 0 0 0 0 0 0 0 0
0 0 0 0 0 0 0 0 0 0 0 0 0 0 0 0 0 0 0 0 0 0 0 0 0 0 0 0 0 0 0 0 0 0 59 118 179 219 229 209 168 120 75 43 27 27 40 61 86 113 138 160 177 191 201 209 213 216 218 218 216 213 208 201 191 177 159 137 111 84 59 38 26 29 47 82 129 177 216 229 211 162 98 44 26 58 128 200 229 193 110 38 35 109 0 0 0 0 0 0 0 0 0 0 0 0 0 0 0 0 0 0 0 0 0 0 0 0 0 0 0 0 0 0 0 0 0 0
0 0 0 0 0 0 0 0 0 0 0 0 0 0 0 0 0 0 0 0 0 0 0 0 0 0 0 0 0 0 0 0 0 0 0 0 36 77 132 184 218 229 218 191 154 116 82 55 37 28 26 29 35 44 52 60 67 71 73 73 71 66 60 52 43 35 28 26 28 38 58 86 121 160 196 222 229 212 172 117 63 29 33 76 145 208 229 193 116 44 29 87 0 0 0 0 0 0 0 0 0 0 0 0 0 0 0 0 0 0 0 0 0 0 0 0 0 0 0 0 0 0 0 0 0 0 0 0
0 0 0 0 0 0 0 0 0 0 0 0 0 0 0 0 0 0 0 0 0 0 0 0 0 0 0 0 0 0 0 0 0 0 0 0 0 0 26 38 73 119 165 201 223 229 222 206 183 158 134 112 93 78 66 58 52 48 47 47 49 52 58 67 79 94 114 136 161 186 208 224 229 220 195 156 108 62 32 28 56 111 175 221 225 182 108 43 28 78 0 0 0 0 0 0 0 0 0 0 0 0 0 0 0 0 0 0 0 0 0 0 0 0 0 0 0 0 0 0 0 0 0 0 0 0 0 0
0 0 0 0 0 0 0 0 0 0 0 0 0 0 0 0 0 0 0 0 0 0 0 0 0 0 0 0 0 0 0 0 0 0 0 0 0 0 0 0 48 27 29 49 81 118 153 183 206 220 228 229 227 222 216 210 205 201 199 199 202 205 211 217 223 227 229 227 219 203 179 147 110 73 43 27 31 58 106 162 209 229 211 156 86 35 31 83 0 0 0 0 0 0 0 0 0 0 0 0 0 0 0 0 0 0 0 0 0 0 0 0 0 0 0 0 0 0 0 0 0 0 0 0 0 0 0 0
0 0 0 0 0 0 0 0 0 0 0 0 0 0 0 0 0 0 0 0 0 0 0 0 0 0 0 0 0 0 0 0 0 0 0 0 0 0 0 0 0 0 0 75 45 29 26 35 51 72 94 116 135 151 164 174 181 186 188 188 186 181 173 163 149 132 113 91 68 48 32 26 31 51 84 128 175 212 229 217 175 114 56 26 42 0 0 0 0 0 0 0 0 0 0 0 0 0 0 0 0 0 0 0 0 0 0 0 0 0 0 0 0 0 0 0 0 0 0 0 0 0 0 0 0 0 0 0
0 0 0 0 0 0 0 0 0 0 0 0 0 0 0 0 0 0 0 0 0 0 0 0 0 0 0 0 0 0 0 0 0 0 0 0 0 0 0 0 0 0 0 0 0 0 135 102 74 53 38 30 26 26 27 30 33 35 36 36 35 32 30 27 26 26 31 41 57 80 109 143 177 208 226 228 208 167 114 63 30 31 0 0 0 0 0 0 0 0 0 0 0 0 0 0 0 0 0 0 0 0 0 0 0 0 0 0 0 0 0 0 0 0 0 0 0 0 0 0 0 0 0 0 0 0 0 0
0 0 0 0 0 0 0 0 0 0 0 0 0 0 0 0 0 0 0 0 0 0 0 0 0 0 0 0 0 0 0 0 0 0 0 0 0 0 0 0 0 0 0 0 0 0 0 0 0 0 194 176 159 143 129 118 110 105 102 103 106 111 120 131 146 162 180 198 214 226 229 223 204 172 131 87 49 27 0 0 0 0 0 0 0 0 0 0 0 0 0 0 0 0 0 0 0 0 0 0 0 0 0 0 0 0 0 0 0 0 0 0 0 0 0 0 0 0 0 0 0 0 0 0 0 0 0 0
0 0 0 0 0 0 0 0 0 0 0 0 0 0 0 0 0 0 0 0 0 0 0 0 0 0 0 0 0 0 0 0 0 0 0 0 0 0 0 0 0 0 0 0 0 0 0 0 0 0 0 0 0 0 0 0 229 229 229 229 229 229 228 226 221 213 200 182 159 131 100 70 0 0 0 0 0 0 0 0 0 0 0 0 0 0 0 0 0 0 0 0 0 0 0 0 0 0 0 0 0 0 0 0 0 0 0 0 0 0 0 0 0 0 0 0 0 0 0 0 0 0 0 0 0 0 0 0
